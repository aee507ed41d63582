// The identity by which a mutant is recognized in a later run.
import codec
import sha256
import ./source { Source, Surroundings, differs_elsewhere, normalize }

// What a mutant does to its line.
pub data Mutation { operator: Str, original: Str, replacement: Str }

// All of an identity but the order. Mutants with the same fingerprint are called twins.
pub type Fingerprint = [u8; 16]

pub fn fingerprint(path: Str, file: Source, at: Size, mutation: Mutation) -> Fingerprint {
  require at < file.lines.size

  digest_of(path, file.surroundings(at), mutation)
}

// **Lines elsewhere never change a mutant's fingerprint.**
pub proof fn fingerprint_stays(
  path: Str,
  mutation: Mutation,
  was: Source,
  was_at: Size,
  now: Source,
  now_at: Size,
  up: Size,
  down: Size,
) {
  require differs_elsewhere(was.lines, was_at, now.lines, now_at, up, down)
  claim fingerprint(path, was, was_at, mutation) == fingerprint(path, now, now_at, mutation)

  source.surroundings_stay(was, was_at, now, now_at, up, down)
}

// Saved identities depend on these exact bytes. Each part follows its size, so that no part can be
// mistaken for the end of the one before. A mutant's own line may be blank, and then only counts in
// the last size.
fn digest_of(path: Str, around: Surroundings, mutation: Mutation) -> Fingerprint {
  var hash = sha256.Sha256()
  for part in [
    path,
    mutation.operator,
    normalize(mutation.original),
    normalize(mutation.replacement),
  ] {
    hash.add(u64(part.size).be_bytes())
    hash.add(part)
  }

  for side in [around.above, around.from_here] {
    hash.add(u64(side.size).be_bytes())
    for line in side {
      if line is :code(digest) { hash.add(digest) }
    }
  }

  whole = hash.digest()
  var first_half: Fingerprint = [0; 16]
  for i in 0..16 { first_half[i] = whole[i] }

  first_half
}

pub data Identity { fingerprint: Fingerprint, order: Size }

pub fn Identity.text(self) -> Text { "{codec.hex(@fingerprint)}-{@order}" }

// **Different identities are never stored as the same text.**
pub proof fn texts_differ(a: Identity, b: Identity) {
  require a != b
  claim a.text() != b.text()
}

// Returns the part of an identity's text that its twins have too.
pub fn group_of(identity: Str) -> Str { identity.cut('-').0 }

// **Two mutants are in one group just if they're twins.**
pub proof fn only_twins_share_a_group(a: Identity, b: Identity) {
  claim (group_of(a.text()) == group_of(b.text())) == (a.fingerprint == b.fingerprint)
}

// Takes the fingerprints of all of a run's mutants, with each file's in the order of their lines.
pub fn number_twins(fingerprints: [Fingerprint]) -> List<Identity> {
  claim result.size == fingerprints.size

  // An identity depends on no other mutant than the twins before it.
  claim every at, identity in result {
    identity.fingerprint == fingerprints[at] and identity.order == twins_before(fingerprints, at)
  }

  // **No two mutants of one run share an identity,** even if two hashes should collide.
  claim every later in 0..result.size {
    every earlier in 0..later { result[earlier] != result[later] }
  }

  var counts = Map<Fingerprint, Size>(), identities = List<Identity>()
  for at, fingerprint in fingerprints {
    invariant identities.size == at
    invariant every any_one: Fingerprint {
      (counts.get(any_one) else 0) == fingerprints[..at].count(other => other == any_one)
    }

    invariant every done, identity in identities {
      identity.fingerprint == fingerprints[done]
        and identity.order == twins_before(fingerprints, done)
        and identity.order < (counts.get(identity.fingerprint) else 0)
    }

    order = counts.get(fingerprint) else 0
    counts[fingerprint] = order + 1
    identities.push(Identity { fingerprint, order })
  }

  identities
}

pub spec fn twins_before(fingerprints: [Fingerprint], at: Int) -> Int {
  require 0 <= at < fingerprints.size

  fingerprints[..at].count(other => other == fingerprints[at])
}
