import cli
import io
import printf
import system
import time
import zone
import ./assess { assess_all }
import ./calendar { Day }
import ./export { Export }
import ./parts
import ./report
import ./sheets { Sheet, Sheets }

// Reconciles a manufacturer's and a supplier's running totals, and says when each part runs short.
// FOLDER has parts.csv, shipments.csv, receipts.csv, demand.csv and promises.csv, and may have
// resets.csv and calendar.csv. Exits with 1 if a part runs short or its demand changed too late.
data Options {
  folder: cli.File,
  as_of: time.Date?,  // the day to report on (default: today)
  part: List<Text>,   // report only on this part
  csv: Export?,       // print one table as CSV, in place of the report
}

Options is cli.Cli {
  folder as "FOLDER", as_of as "--as-of DATE", part as "--part NAME", csv as "--csv"
}

type UnknownPart { name: Text }

// A broken link, or a name with capitals, reads as missing, though the planner did give the file.
fn is_listed(sheet: Sheet, folder: Path) -> Bool {
  io.list_names(folder).any(name => name.lower_ascii() == sheet.file_name())
}

fn read_sheets(folder: Path) -> Sheets {
  var texts = Map<Sheet, Text>()
  for sheet in Sheet.all {
    texts[sheet] = io.read_text("{folder}/{sheet.file_name()}") catch e {
      if sheet.is_optional and e.reason is :missing and not is_listed(sheet, folder) { continue }
      fail e
    }
  }

  Sheets { texts }
}

fn local_date() -> time.Date { zone.local(system.time_zone()).to_local(Clock.now()).date }

fn read_parts(options: Options, today: Day) -> List<parts.Part> {
  var chosen = parts.load(read_sheets(options.folder.path()), today)
  for name in options.part {
    if not chosen.any(part => part.name == name) { fail UnknownPart { name } }
  }

  if not options.part.is_empty() { chosen.retain(part => options.part.has(part.name)) }
  chosen
}

fn refuse(message: Str) -> u8 {
  io.print_error("reconcile: {printf.replace_control_chars(message)}")
  2
}

fn main() -> u8 {
  options = cli.read<Options>("reconcile") catch e { return cli.report(e) }
  date =
    options.as_of else (local_date() catch e { return refuse("{e}; give the day with --as-of") })
  today = date.day_number()

  chosen = read_parts(options, today) catch e {
    return refuse(match e {
      io.Error(cause) => cause.unquoted()
      sheets.BadInput(bad) =>
        "{bad.source.sheet.file_name()}, line {bad.source.line}: {bad.message}"
      UnknownPart(unknown) => "the part \"{unknown.name}\" isn't in parts.csv"
    })
  }

  assessments = assess_all(chosen, today)
  output = if options.csv is some(choice) {
    export.as_csv(choice, assessments)
  } else {
    report.full(assessments, today)
  }

  io.with_stdout(add => add(output)) catch e {
    return io.report(3, "reconcile: the output is incomplete: {e}")
  }

  if assessments.any(each => each.needs_attention()) { 1 } else { 0 }
}
