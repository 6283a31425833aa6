// The sgtag command. It exits with 1 if a report was left out, a folder has none, or a file or a
// folder couldn't be read or written. It exits with 2 if the command line or a line of a spellings
// file is wrong.
import cli
import io
import ./samples_command { SamplesOptions }
import ./settings
import ./tag_command { TagOptions }
import ./tags
import ./user_spellings { BadSpellings }

// Tags the Hermann–Mauguin space group symbols in plain-text reports.
// A folder stands for the .txt files in it, at any depth.
type Command =
  | tag(reports: Reports, TagOptions)  // write tagged copies, and print a table of their groups
  | samples(reports: Reports, SamplesOptions)  // print the groups that are stated for each sample
  | untag(file: cli.FileOrDash)  // print a copy without its tags
  | settings  // print the symbol that each setting number stands for

type Reports = List<cli.File> where it.size > 0

Command is cli.Cli

// Only `tag` changes files, and it runs once.
claim never uses files except [files.read, tag_command.process_all]
claim before tag_command.process_all(_, _) { tag_command.process_all never called }

fn untag(file: Path?) {
  claim if succeeds {
    last io.Reader.read_all returned text and io.printed() == tags.remove(text)
  }

  text = io.reader_or_stdin(file).read_all()
  io.with_stdout(add => add(tags.remove(text)))
}

fn run(command: Command) -> u8 {
  // A command gets the arguments that it was given, and its exit code is the program's.
  claim before tag_command.run(arguments, options) { command == :tag(arguments, options) }
  claim before samples_command.run(arguments, options) { command == :samples(arguments, options) }
  claim if succeeds and command is :tag(_, _) {
    last tag_command.run returned code and result == code
  }

  claim if succeeds and command is :samples(_, _) {
    last samples_command.run returned code and result == code
  }

  match command {
    :tag(arguments, options) => return tag_command.run(arguments, options)
    :samples(arguments, options) => return samples_command.run(arguments, options)
    :untag(file) => untag(file.path())
    :settings => io.with_stdout(add => add(settings.listing()))
  }

  0
}

fn main() -> u8 {
  command = cli.read<Command>("sgtag") catch e { return cli.report(e) }
  run(command) catch e {
    match e {
      io.Error(failure) => io.report(1, "sgtag: {failure}")
      BadSpellings(bad) =>
        io.report(2, "sgtag: {bad.file}, line {bad.line_number}: {bad.problem.message}")
    }
  }
}
