// What a build sends, and how each of its mutants gets an identity.
import error
import json { Json }
import sql { Row }
import ./identity { Fingerprint, Identity, Mutation }
import ./source { Source }

pub const max_bytes = 32 << 20
const max_mutants = 100_000

pub type Outcome = killed | survived | no_coverage | timeout | error
pub Outcome is Json
pub Outcome is Row

// A survivor is a mutant that ran, or would have, with no test failing.
pub const surviving: List<Outcome> = [:survived, :no_coverage]

pub type Commit = Text where 1 <= it.size <= 200
pub type FilePath = Text where 1 <= it.size <= 1_000
pub type SourceText = Text where it.size <= 4 << 20, "can't be over 4 MiB"
pub type Operator = Text where 1 <= it.size <= 200
pub type LineNumber = Int where it >= 1

pub data Upload is Json { commit: Commit, files: List<File> }
pub data File { path: FilePath, source: SourceText, mutants: List<Reported> }

pub data Reported {
  line: LineNumber,
  operator: Operator,
  original: Text,
  replacement: Text,
  outcome: Outcome,
}

pub data Identified { identity: Identity, file: Text, reported: Reported }

fn Upload.validate(self) {
  if @files.sum(file => file.mutants.size) > max_mutants {
    fail error.new(413, "a run can have at most {max_mutants} mutants")
  }

  var paths = Set<Text>()
  for at, file in @files {
    if paths.has(file.path) {
      fail error.bad_request("files[{at}] repeats an earlier file's path", code: "repeated_file")
    }

    paths.add(file.path)
    line_count = file.source.lines().size
    if file.mutants.first_where(mutant => mutant.line > line_count) is some(mutant) {
      fail error.bad_request(
        "files[{at}] has a mutant on line {mutant.line}, but its source has {line_count} lines",
        code: "line_out_of_range",
      )
    }
  }
}

// Returns the mutants in the order of their files' paths and then their lines. Those on one line
// stay in the order that they were sent.
pub fn Upload.identify(self) -> List<Identified> {
  @validate()

  var found = List<(Text, Reported)>(), fingerprints = List<Fingerprint>()
  for file in @files.sorted_by(each => each.path[..]) {
    text = Source(source.lines_of(file.source))
    for mutant in file.mutants.sorted_by(each => each.line) {
      mutation = Mutation {
        operator: mutant.operator,
        original: mutant.original,
        replacement: mutant.replacement,
      }

      fingerprints.push(identity.fingerprint(file.path, text, mutant.line - 1, mutation))
      found.push((file.path, mutant))
    }
  }

  identities = identity.number_twins(fingerprints)
  var mutants = List<Identified>()
  for at, (file, reported) in take found {
    mutants.push(Identified { identity: identities[at], file, reported })
  }

  mutants
}
