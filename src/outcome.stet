// How a command ends.
pub table Outcome | exit_code: u8 {
  success         | 0
  changed         | 1
  couldnt_run     | 2
  inconclusive    | 3
  bad_page        | 4
}
