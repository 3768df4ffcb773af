// Reads the files that a page recorded, and compares them with its sums.
import ./archive { Opened }
import ./contents { Reading }
import ./design { Design }
import ./diagnosis { Diagnosis }
import ./name { Name }
import ./page { Page }
import ./report { Report }

pub data Comparison { report: Report, is_any_missing: Bool }

pub fn compare(recorded: Page, opened: Opened, names: [Name], added: [Name]) -> Comparison {
  // No file is blamed except under the page's names, and every other one is reported as added.
  proved require recorded.has_names(names), opened.survey.are_additions(names, added)
  claim succeeds

  // Those files are read in one pass, from the opened folder, where the ledger leads.
  claim never uses files except [contents.read_all]
  claim contents.read_all.calls.size <= 1
  claim before contents.read_all(folder, asked, survey) {
    folder == opened.folder and asked == names and identical(survey, opened.survey)
  }

  // The report has the diagnosis that's made from the page's sums and from what was read.
  claim before report.findings(used, found, blamed, readings, others, survey) {
    (used == recorded and blamed == names and others == added and identical(survey, opened.survey))
      and contents.read_all(_, _, _) returned readings
      and is_diagnosis(found, recorded, readings)
  }

  claim report.findings returned result.report

  // A file that can't be read may be unchanged, so there's no INTACT or CHANGED beside it. And no
  // ledger hides damage: for INTACT, a file was read for each recorded name.
  claim any contents.read_all(_, _, _) returned readings {
    result.is_any_missing == readings.has(:unread(:missing)) and every reading in readings {
      match result.report.outcome {
        :success => reading is :digest(_)
        :changed => reading is :digest(_) | :unread(:missing)
        else => true
      }
    }
  }

  readings = contents.read_all(opened.folder, names, opened.survey)
  digests = readings.map(reading => reading.digest_or_none())
  found = diagnosis.diagnose(Design.new(recorded.shape), recorded.sums, digests)
  Comparison {
    report: report.findings(recorded, found, names, readings, added, opened.survey),
    is_any_missing: readings.has(:unread(:missing)),
  }
}

spec fn is_diagnosis(found: Diagnosis, recorded: Page, readings: [Reading]) -> Bool {
  digests = readings.map(reading => reading.digest_or_none())
  any Design.new(chosen) returned design {
    chosen == recorded.shape and diagnosis.diagnose(design, recorded.sums, digests) returned found
  }
}
