// The files that a run of `tag` reads, and so has to keep.
import cli
import io
import ./identity { Target, look_up }
import ./reports { Found }

pub data Inputs {
  found: Found = Found {},  // the reports, and the folders that may have more
  spellings: List<Path> = [],
  at_start: List<io.Stat> = [],  // the files on the command line, as they were when the run began
}

// Claims name this to tell an input from a new copy.
pub fn look_up_input(path: Path, listed: io.Stat? = none) -> Target { look_up(path, listed) }

// The files on the command line are looked up first, since they may be moved while folders are
// listed or spellings are read.
pub fn Inputs.find(arguments: [cli.File], spellings: [cli.File], output: Path) -> Inputs {
  claim before reports.find(_, _) {
    every file in arguments + spellings { look_up_input(file.path()) called }
  }

  claim if succeeds { result.has_each_looked_up() }
  claim if succeeds { last reports.find returned found and result.found == found }
  claim if succeeds { result.spellings == spellings.map(file => file.path()) }

  var at_start = List<io.Stat>()
  for file in arguments + spellings {
    if look_up_input(file.path()) is :file(input) { at_start.push(input.stat) }
  }

  found = reports.find(arguments, output)
  Inputs { found, spellings: spellings.map(file => file.path()), at_start }
}

pub spec fn Inputs.has_each_looked_up(self) -> Bool {
  every look_up_input(_) returned target {
    if target is :file(input) { @at_start.has(input.stat) }
  }
}

// An input had just this inode, size and time when the run began, or when its folder was listed.
pub spec fn Inputs.first_saw(self, file: io.Stat) -> Bool {
  @at_start.has(file) or any report in @found.reports { report.listed == file }
}

pub spec fn Inputs.are_looked_up(self) -> Bool {
  (every path in @spellings { look_up_input(path) called })
    and every report in @found.reports { look_up_input(report.path) called }
}
