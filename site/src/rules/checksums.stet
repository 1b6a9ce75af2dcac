// Pairs downloads with the files that check them. A listing has only names, so this goes by those.
import ./endings
import ./glossary
import ./paths
import ./pieces
import ./release { Release }

pub table Method | label: Str {
  sha256         | "SHA-256"
  sha384         | "SHA-384"
  sha512         | "SHA-512"
  sha1           | "SHA-1"
  md5            | "MD5"
  checksum       | "Checksum"
  signature      | "Signature"
}

// One that's shared, such as SHA256SUMS, has a line for each of several files.
pub data Check { path: Text, method: Method, is_shared: Bool }

table method_of_ending(ending: Str) -> Method? {
  "sha256" or "sha256sum" => :sha256
  "sha384" or "sha384sum" => :sha384
  "sha512" or "sha512sum" => :sha512
  "sha1" or "sha1sum"     => :sha1
  "md5" or "md5sum"       => :md5
  "asc" or "sig" or "sign" or "gpg" or "minisig" => :signature
  else                    => none
}

const list_names: List<(Text, Method)> = [
  ("sha256sum", :sha256), ("shasums256", :sha256), ("sha384sum", :sha384), ("shasums384", :sha384),
  ("sha512sum", :sha512), ("sha1sum", :sha1), ("md5sum", :md5), ("checksum", :checksum),
]

pub fn is_check(path: Str) -> Bool { identify(path) is not none }

// The path of the file that this one checks, or else its own.
pub fn subject_of(path: Str) -> Text { identify(path)?.1 else path }

// Returns the method, and what's left of the path, which says what is checked.
fn identify(path: Str) -> (Method, Text)? {
  (method, subject) = try (by_ending(path) else by_list_name(path))
  if method != :signature { return (method, subject) }

  // A checksum file's signature vouches for the same downloads as it does.
  (_, signed) = by_ending(subject) else by_list_name(subject) else return (method, subject)
  (method, signed)
}

fn by_ending(path: Str) -> (Method, Text)? {
  (subject, ending) = path.trim_suffix(".txt").cut_last('.')
  (try method_of_ending((try ending).lower_ascii()), subject)
}

fn by_list_name(path: Str) -> (Method, Text)? {
  name = paths.file_name(path).lower_ascii().trim_suffix(".txt").text()
  if endings.is_known(endings.of(name)) { return none }
  (word, method) = try list_names.first_where(((word, _)) => name.contains(word))
  (method, paths.folder(path) + name.replace("{word}s", "").replace(word, ""))
}

// `words` are the others in its name, such as "app" and "1.2" for app_1.2_checksums.txt.
type SharedList { check: Check, words: List<Text>, has_release: Bool }

// `own` is by the path of the file that's checked, and `shared` is by folder.
pub type Index {
  listed_folder: Text,
  own: Map<Text, List<Check>> = Map(),
  shared: Map<Text, List<SharedList>> = Map(),
}

pub spec fn Index.has(self, path: Text) -> Bool {
  (any _, checks in @own {
    any check in checks { check.path == path }
  })
    or any _, lists in @shared {
      any list in lists { list.check.path == path }
    }
}

pub fn Index.new(listed_paths: [Text], listed_folder: Str = "") -> Index {
  claim every path: Text {
    if result.has(path) { listed_paths.has(path) }
  }

  listed = Set.of(listed_paths)
  by_stem =
    listed_paths.filter(path => not is_check(path)).group_by(path => endings.cut(path).0.text())
  var index = Index { listed_folder }
  for path in listed_paths {
    invariant every indexed: Text {
      if index.has(indexed) { listed_paths.has(indexed) }
    }

    (method, subject) = identify(path) else continue
    if listed.has(subject) {
      index.add_own([subject], Check { path, method, is_shared: false })
    } else if is_lone_signature(path) {
      index.add_own(by_stem.get(subject) else [], Check { path, method, is_shared: false })
    } else if by_stem.get(subject) is some(files) and names_a_machine(subject) {
      index.add_own(files, Check { path, method, is_shared: files.size > 1 })
    } else if endings.of(subject) == "" {
      words = words_in(paths.file_name(subject))
      check = Check { path, method, is_shared: true }
      has_release = words.any(word => pieces.starts_with_digit(word))
      index.shared.get_or_insert(paths.folder(path), [])
        .push(SharedList { check, words, has_release })
    }
  }

  index
}

fn Index.add_own(edit self, files: [Text], check: Check) {
  claim every path: Text {
    if @has(path) { (old self).has(path) or path == check.path }
  }

  for file in files { @own.get_or_insert(file, []).push(check) }
}

// One that doesn't sign a checksum file signs one download, or else is somebody's key.
fn is_lone_signature(path: Str) -> Bool {
  by_ending(path) is some((:signature, signed)) and not is_check(signed)
}

// Beside app-1.0.tar.gz, app-1.0.sha256 may still list the whole release. That's not so for one
// that has a single build's name, as app-1.0-x64.sha256 does.
fn names_a_machine(subject: Str) -> Bool {
  words_in(paths.file_name(subject)).any(word => glossary.is_machine_word(word))
}

// A file's own checks come first.
pub fn Index.checks_for(self, path: Str, release: Release, revision: Int? = none) -> List<Check> {
  claim every check in result { @has(check.path) }

  var checks: List<Check> = @own.get(path) else []
  if @shared.get(paths.folder(path)) is some(lists) {
    // Where the listed folder is kept says nothing of a file, unless its release was read there.
    in_release = words_in(release.label)
    var in_path = words_in(paths.below(path, @listed_folder)) + in_release
    if revision is some(number) { in_path.push("{number}") }
    for list in lists {
      invariant every check in checks { @has(check.path) }

      if list.covers(in_path, in_release) { checks.push(list.check) }
    }
  }

  checks.sorted_by(check => (check.is_shared, Int(check.method)))
}

// The second test keeps the list for 2.0 away from the files of 2.0-rc1.
fn SharedList.covers(self, in_path: [Text], in_release: [Text]) -> Bool {
  if not @words.all(word => in_path.has(word)) { return false }
  not @has_release or in_release.all(word => words_in(@check.path).has(word))
}

fn words_in(text: Str) -> List<Text> {
  pieces.cut(text.lower_ascii()).filter(piece => not pieces.is_separator(piece))
}
