"""Format 1, worked out the slow way, with none of the program's code or tables."""
import hashlib
import zlib

# For an order that isn't prime: its prime, and the polynomial that products are reduced by, with
# the constant term first. So the field of 8 has x³ + x + 1.
EXTENSIONS = {
    4: (2, [1, 1, 1]),
    8: (2, [1, 1, 0, 1]),
    9: (3, [2, 1, 1]),
    16: (2, [1, 1, 0, 0, 1]),
    25: (5, [2, 1, 1]),
    27: (3, [1, 2, 0, 1]),
    32: (2, [1, 0, 1, 0, 0, 1]),
}


def digits(number, base, count):
    return [number // base**power % base for power in range(count)]


def field_tables(order):
    """The sums and products, where an element's digits are a polynomial's coefficients."""
    prime, modulus = EXTENSIONS.get(order, (order, [0, 1]))
    size = len(modulus) - 1

    def element(terms):
        return sum(term % prime * prime**power for power, term in enumerate(terms))

    def add(a, b):
        return element(x + y for x, y in zip(a, b))

    def multiply(a, b):
        terms = [0] * (2 * size)
        for i, x in enumerate(a):
            for j, y in enumerate(b):
                terms[i + j] += x * y
        for top in reversed(range(size, 2 * size)):
            excess = terms[top]
            for power, term in enumerate(modulus):
                terms[top - size + power] -= excess * term
        return element(terms)

    elements = [digits(number, prime, size) for number in range(order)]
    return [[[operation(a, b) for b in elements] for a in elements] for operation in (add, multiply)]


def page(entries, date, tolerance, order, degree):
    """The page's lines. `entries` maps each name to a letter for its kind, and what it holds."""
    plus, times = field_tables(order)
    points = tolerance * degree
    sums = [0] * (points * order + (len(entries) - 1) // order**degree + 1)
    names = hashlib.sha256()
    for file, name in enumerate(sorted(entries)):
        names.update(len(name).to_bytes(8, "big") + name)
        digest = int(hashlib.sha256(file.to_bytes(8, "big") + entries[name]).hexdigest()[:10], 16)
        leading = file // order**degree
        for point in range(points):
            value, power = 0, 1
            for coefficient in digits(file, order, degree) + [leading]:
                value, power = plus[value][times[coefficient][power]], times[power][point]
            sums[point * order + value] += digest
        sums[points * order + leading] += digest

    words = [f"{total % 2**40:010x}" for total in sums]
    body = [
        f"onepage format 1 recorded {date}",
        f"files {len(entries)} names {names.hexdigest()[:16]}",
        f"tolerance {tolerance} field {order} degree {degree} groups {len(sums)}",
    ] + [" ".join(words[at : at + 6]) for at in range(0, len(words), 6)]
    body.append("end seal " + hashlib.sha256("\n".join(body).encode()).hexdigest()[:16])
    numbered = [f"{number:03} {text}" for number, text in enumerate(body, 1)]
    return [f"{line:70} {zlib.crc32(line.encode()):08x}" for line in numbered]
