// What a build sends, and how each of its mutants gets an identity.
import error
import json { Json }
import sql { Row }
import ./identity { Fingerprint, Identity, Mutation }
import ./source { Source }

pub const max_bytes = 32 << 20
const max_mutants = 100_000

pub type Outcome = killed | survived | no_coverage | timeout | error
pub Outcome is Json
pub Outcome is Row

// A survivor is a mutant that ran, or would have, with no test failing.
pub const surviving: List<Outcome> = [:survived, :no_coverage]

pub type Commit = Text where 1 <= it.size <= 200
pub type Branch = Text where 1 <= it.size <= 200
pub type FilePath = Text where 1 <= it.size <= 1_000
pub type SourceText = Text where it.size <= 4 << 20, "can't be over 4 MiB"
pub type Operator = Text where 1 <= it.size <= 200
pub type LineNumber = Int where it >= 1

pub const default_branch: Branch = "main"

pub data Upload is Json {
  commit: Commit,
  branch: Branch = default_branch,
  from_branch: Branch? = none,
  is_partial: Bool = false,
  files: List<File>,
} where from_branch != branch, "from_branch has to be another branch than the run's own"

// Returns the branch that a run's other parent is on, if it has one. An upload looks for that
// parent there, and a late verdict crosses from there.
pub fn other_branch(from_branch: Str?) -> Str { from_branch else default_branch }

// The database refuses a NUL in a path, but it never sees an old one.
pub type OldPath = FilePath where not it.has(0), "can't have a NUL"

pub data File {
  path: FilePath,
  old_path: OldPath? = none,
  source: SourceText,
  mutants: List<Reported>,
}

pub data Reported {
  line: LineNumber,
  operator: Operator,
  original: Text,
  replacement: Text,
  outcome: Outcome,
}

// If its file has moved, `old_fingerprint` is the one that it would have at the old path.
pub data Identified {
  identity: Identity,
  old_fingerprint: Fingerprint?,
  file: Text,
  reported: Reported,
}

// Its twins have moved with it, so it has the same number at either path.
pub fn Identified.old_identity(self) -> Identity? {
  Identity { fingerprint: try @old_fingerprint, order: @identity.order }
}

// Returns the mutants in the order of their files' paths and then their lines.
pub fn Upload.identify(self) -> List<Identified> {
  claim succeeds == is_acceptable(@files)

  // **Each file's mutants are all there,** once each and as they were sent.
  claim if succeeds {
    every file in @files {
      result.filter(mutant => mutant.file == file.path).map(mutant => mutant.reported)
        == file.mutants_by_line()
    }
  }

  // **Each has the fingerprint of its own file and line,** and that of its file's old path.
  claim if succeeds {
    every mutant in result {
      any file in @files {
        file.path == mutant.file
          and mutant.identity.fingerprint == own_fingerprint(file, mutant.reported)
          and mutant.old_fingerprint == old_fingerprint_in(file, mutant.reported)
      }
    }
  }

  // Its number is how many twins are before it.
  claim if succeeds {
    every at, mutant in result {
      mutant.identity.order
        == identity.twins_before(result.map(each => each.identity.fingerprint), at)
    }
  }

  claim if succeeds { has_no_repeated_identity(result) }

  @validate()

  mutants = number_all(fingerprint_all(@files.sorted_by(each => each.path[..])))
  prove every file in @files {
    mutants.filter(mutant => mutant.file == file.path).map(mutant => mutant.reported)
      == file.mutants_by_line()
  } by {
    same_reports(mutants, file.path)
  }

  mutants
}

fn Upload.validate(self) {
  claim succeeds == is_acceptable(@files)

  check_run_size(@files.sum(file => file.mutants.size))

  var paths = Set<Text>()
  for at, file in @files {
    invariant every path in paths {
      any earlier in 0..at { @files[earlier].path == path }
    }

    if paths.has(file.path) {
      fail error.bad_request("files[{at}] repeats an earlier file's path", code: "repeated_file")
    }

    paths.add(file.path)
    line_count = file.source.lines().size
    if file.mutants.first_where(mutant => mutant.line > line_count) is some(mutant) {
      fail error.bad_request(
        "files[{at}] has a mutant on line {mutant.line}, but its source has {line_count} lines",
        code: "line_out_of_range",
      )
    }
  }
}

pub fn check_run_size(mutant_count: Int) {
  claim succeeds == (mutant_count <= 100_000)

  if mutant_count > max_mutants {
    fail error.new(413, "a run can have at most {max_mutants} mutants")
  }
}

// Those on one line stay in the order that they were sent.
fn File.mutants_by_line(self) -> List<Reported> {
  claim is_permutation(result, @mutants)
  claim every at in 1..result.size { result[at - 1].line <= result[at].line }

  @mutants.sorted_by(each => each.line)
}

// A mutant that has yet to be told apart from its twins.
data Found {
  file: Text,
  reported: Reported,
  fingerprint: Fingerprint,
  old_fingerprint: Fingerprint?,
}

fn File.fingerprint_each(self) -> List<Found> {
  claim result.map(found => found.reported) == @mutants_by_line()
  claim every found in result {
    found.file == @path
      and found.fingerprint == own_fingerprint(self, found.reported)
      and found.old_fingerprint == old_fingerprint_in(self, found.reported)
  }

  text = Source(source.lines_of(@source))
  @mutants_by_line().map(mutant => {
    mutation = Mutation {
      operator: mutant.operator,
      original: mutant.original,
      replacement: mutant.replacement,
    }

    fingerprint = identity.fingerprint(@path, text, mutant.line - 1, mutation)
    old_fingerprint = if @old_path is some(old_path) and old_path != @path {
      some(identity.fingerprint(old_path, text, mutant.line - 1, mutation))
    } else {
      none
    }

    Found { file: @path, reported: mutant, fingerprint, old_fingerprint }
  })
}

fn fingerprint_all(files: [File]) -> List<Found> {
  proved require has_no_repeated_path(files)
  claim every file in files {
    result.filter(found => found.file == file.path).map(found => found.reported)
      == file.mutants_by_line()
  }

  claim every found in result {
    any file in files {
      file.path == found.file
        and found.fingerprint == own_fingerprint(file, found.reported)
        and found.old_fingerprint == old_fingerprint_in(file, found.reported)
    }
  }

  var all = List<Found>()
  for file in files { all.append(file.fingerprint_each()) }

  all
}

fn number_all(take found: List<Found>) -> List<Identified> {
  claim result.map(mutant => mutant.found()) == old found
  claim every at, mutant in result {
    mutant.identity.order
      == identity.twins_before(result.map(each => each.identity.fingerprint), at)
  }

  claim has_no_repeated_identity(result)

  identities = identity.number_twins(found.map(each => each.fingerprint))
  var mutants = List<Identified>()
  for at, Found { file, reported, fingerprint: _, old_fingerprint } in take found {
    mutants.push(Identified { identity: identities[at], old_fingerprint, file, reported })
  }

  mutants
}

// ## What the claims say
pub spec fn is_acceptable(files: [File]) -> Bool {
  files.sum(file => file.mutants.size) <= 100_000
    and has_no_repeated_path(files)
    and every file in files { has_every_line(file) }
}

spec fn has_no_repeated_path(files: [File]) -> Bool {
  every later in 0..files.size {
    every earlier in 0..later { files[earlier].path != files[later].path }
  }
}

pub spec fn has_no_repeated_identity(mutants: [Identified]) -> Bool {
  every later in 0..mutants.size {
    every earlier in 0..later { mutants[earlier].identity != mutants[later].identity }
  }
}

spec fn has_every_line(file: File) -> Bool {
  every mutant in file.mutants { mutant.line <= file.source.lines().size }
}

// What a mutant's fingerprint has to be. Only claims call this, since it reads the whole source.
fn own_fingerprint(file: File, mutant: Reported) -> Fingerprint {
  identity.fingerprint(file.path, Source(source.lines_of(file.source)), mutant.line - 1, Mutation {
    operator: mutant.operator,
    original: mutant.original,
    replacement: mutant.replacement,
  })
}

// **A mutant's old fingerprint is the one that it would have if its file had the old path.**
fn old_fingerprint_in(file: File, mutant: Reported) -> Fingerprint? {
  path = try file.old_path
  if path == file.path { none } else { own_fingerprint(File { ..file, path }, mutant) }
}

// **Lines elsewhere in an uploaded file never change a mutant's fingerprint,** and nor does its
// outcome.
pub proof fn own_fingerprint_stays(
  was_file: File,
  was: Reported,
  now_file: File,
  now: Reported,
  up: Size,
  down: Size,
) {
  require was_file.path == now_file.path
  require was.operator == now.operator
  require was.original == now.original and was.replacement == now.replacement
  require source.differs_elsewhere(
    source.lines_of(was_file.source),
    was.line - 1,
    source.lines_of(now_file.source),
    now.line - 1,
    up,
    down,
  )
  claim if own_fingerprint(was_file, was) returns before {
    if own_fingerprint(now_file, now) returns after { before == after }
  }

  identity.fingerprint_stays(
    was_file.path,
    Mutation { operator: was.operator, original: was.original, replacement: was.replacement },
    Source(source.lines_of(was_file.source)),
    was.line - 1,
    Source(source.lines_of(now_file.source)),
    now.line - 1,
    up,
    down,
  )
}

spec fn Identified.found(self) -> Found {
  Found {
    file: @file,
    reported: @reported,
    fingerprint: @identity.fingerprint,
    old_fingerprint: @old_fingerprint,
  }
}

proof fn same_reports(mutants: [Identified], path: Str) {
  claim mutants.filter(mutant => mutant.file == path).map(mutant => mutant.reported)
    == mutants
      .map(mutant => mutant.found())
      .filter(found => found.file == path)
      .map(found => found.reported)
}
