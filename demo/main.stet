// A small migration tool that uses the package. It shifts a folder or previews that, and prints
// the report or its summary.
import cli
import grants
import idshift { Id, Mapping, Range, Report }

const max_file_size = 256 << 20

// Shifts the IDs in a folder of getfacl and getfattr exports, in place.
data Options {
  folder: cli.File,
  users: List<Text>,   // a range of user IDs, which may be repeated
  groups: List<Text>,  // a range of group IDs, which may be repeated
  retire: List<Text>,  // a user whose named entries are dropped, which may be repeated
  strict: Bool,        // halt at an unmapped ID, and don't drop its entry
  preview: Bool,       // report what a run would do, and change nothing
  summary: Bool,       // print a summary in place of the report
}

Options is cli.Cli {
  folder as "FOLDER",
  users as "--users SOURCE:TARGET:COUNT",
  groups as "--groups SOURCE:TARGET:COUNT",
  retire as "--retire ID"
}

fn parse_range(text: Str) -> Range {
  [some(source), some(target), some(count)] = text.split(':').map(part => part.to_int())
    else fail cli.invalid("demo", "a range is SOURCE:TARGET:COUNT")

  Range { source, target, count }
}

// As in an export, a sign or a leading zero is refused, since it isn't clear who 010 is.
fn parse_id(text: Str) -> Id {
  if text.to_int() is some(number) and Id.of(number) is some(id) and "{id}" == text { return id }
  fail cli.invalid("demo", "an ID is a number from 0 to 4294967294, with no leading zero")
}

fn print(report: Report, as_summary: Bool) {
  if as_summary {
    for line in report.summary().lines() { Console.print(line) }
  } else {
    report.each_line(line => Console.print(line))
  }
}

fn main() -> u8 {
  options = cli.read<Options>("demo") catch e { return cli.report(e) }
  users = options.users.map(text => parse_range(text)) catch e { return cli.report(e) }
  groups = options.groups.map(text => parse_range(text)) catch e { return cli.report(e) }
  retired = options.retire.map(text => parse_id(text)) catch e { return cli.report(e) }

  // Without both kinds, every entry of the missing kind would be dropped.
  if users.is_empty() or groups.is_empty() {
    return cli.report(cli.invalid("demo", "give both --users and --groups"))
  }

  mapping = Mapping(users, groups, retired)
  folder = grants.writable(options.folder.path()).with_max_file_size(max_file_size)
  report = {
    if options.preview {
      idshift.preview(folder.readable, mapping, options.strict)
    } else {
      idshift.shift(folder, mapping, options.strict)
    }
  } catch halted {
    print(halted.report, options.summary)
    return 1
  }

  print(report, options.summary)
  0
}
