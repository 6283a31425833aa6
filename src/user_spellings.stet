// Reads the files that --spellings names, and adds their lines to the built-in spellings.
import cli
import io
import ./catalog { BadLine, Catalog, Problem }
import ./spellings_file { Line }

pub data BadSpellings { file: cli.File, line_number: Int, problem: Problem }

fn read_spellings(file: cli.File) -> List<Line> {
  claim before io.reader(path) { path == file.path() }
  claim if succeeds {
    last io.Reader.read_all returned bytes and result == spellings_file.parse(bytes)
  }

  spellings_file.parse(io.reader(file.path()).read_all())
}

pub fn load_catalog(files: [cli.File]) -> Catalog {
  // The lines of every file are added to the built-in spellings, in the order given.
  claim before read_spellings(file) { files.get(read_spellings.calls.size) == file }
  claim before Catalog.add_lines(known, lines) {
    identical(known, catalog.built_in())
      and read_spellings.calls.size == files.size
      and lines == read_spellings.calls.flat_map(call => call.result else [])
  }

  claim if succeeds {
    any Catalog.add_lines(known, _) returned _ { identical(result, known) }
  }

  var parsed = List<List<Line>>()
  for file in files {
    invariant parsed.flat_map(lines => lines)
      == read_spellings.calls.flat_map(call => call.result else [])

    parsed.push(read_spellings(file))
  }

  var known = catalog.built_in()
  known.add_lines(parsed.flat_map(lines => lines)) catch BadLine { number, problem } {
    (index, line_number) = spellings_file.locate(parsed, number)
    fail BadSpellings { file: files[index], line_number, problem }
  }

  known
}
