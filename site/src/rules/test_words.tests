import ./guess { guess_pattern }
import ./helpers { full, marked, verdict }
import ./listing { Entry }
import ./pattern { Pattern }
import ./reading { read_all }

test "a test word counts wherever it is, marked or not" {
  expect verdict(full, "nightly/app-2.0-linux-x64.zip") == "2.0 nightly, development, linux, x64"
  expect verdict(full, "2.0b1/app-2.0-linux-x64.zip") == "2.0 b, beta, linux, x64"
  expect verdict(full, "公开测试版/app-2.0-linux-x64.zip")
    == "2.0 公开测试版, development, linux, x64"
  expect verdict(full, "2.0.b1/app-2.0-linux-x64.zip") == "2.0 b, beta, linux, x64"
  expect verdict(full, "edge/app-2.0-linux-x64.zip") == "2.0 edge, development, linux, x64"
  expect verdict(full, "app-2.0-CR1-linux-x64.zip") == "2.0-CR1, candidate, linux, x64"
  expect verdict(full, "2.0/git/app-2.0-linux-x64.zip") == "2.0, stable, linux, x64"
  careless =
    marked("app-2.0rc1-win-x64.zip", [("2.0", :release), ("win", :system), ("x64", :processor)])
  expect verdict([careless], "app-2.0rc1-win-x64.zip") == "2.0 rc, candidate, windows, x64"
}

test "a test's suffix isn't taken for an ending, whatever follows its number" {
  path = "app-linux-x64-2.0.{each("git1a2b3c", "b1g77", "M2x", "cr1")}"
  expect stage_of(path, []).0
}

test "a test word counts where it runs into Chinese" {
  expect verdict(full, "RC版/app-2.0-linux-x64.zip") == "2.0 rc版, development, linux, x64"
  expect verdict(full, "2.0（RC1）/app-2.0-linux-x64.zip") == "2.0 （rc, development, linux, x64"
  expect verdict(full, "Arc正式版/app-2.0-linux-x64.zip") == "2.0, stable, linux, x64"
}

test "the folders in which mirrors keep test builds don't pass for stable" {
  folder = each("nightlies", "prereleases", "development", "128.0-candidates", "开发版", "公测")
  expect not verdict(full, "{folder}/app-2.0-linux-x64.zip").contains("stable")
}

test "no usual name for a test channel is stable, as a folder or after a release's number" {
  channels = """
    alpha alphas beta betas rc candidate candidates prerelease prereleases pre-releases preview
    previews nightly nightlies daily dailies weekly weeklies snapshot snapshots dev devel development trunk edge next
    test testing staging unstable experimental canary 测试 内测 公测 预览 开发版 体验版 尝鲜版 候选版
    """
  for channel in channels.words() {
    for folder in [channel.text(), "pub/{channel.upper_ascii()}/2.0", "2.0-{channel}/build1"] {
      :understood(found, _) = read_all(
        [Entry { path: "{folder}/app-2.0-linux-x64.zip" }],
        full,
        Glossary {},
      )[0].outcome else panic("the name has the pattern's shape")
      expect (folder, found.release.is_test()) == (folder, true)
    }
  }
}

// A word goes between `before` and `after`.
table Place   | before: Str      | after: Str {
  top         | ""               | "/app-2.0.msi"
  folder      | "2.0/"           | "/core.msi"
  in_folder   | "2.0/build_"     | "-msi/core.msi"
  bracketed   | "2.0/安装包（"   | "）/core.msi"
  before_mark | "app-"           | "-2.0.msi"
  after_mark  | "app-2.0-setup-" | ".msi"
  last        | "app-2.0-setup." | ""
}

const machine_words = """
  win win32 win64 windows macos darwin linux android freebsd amd64 x64 x86 x86_64 x86-64 i686 arm64
  aarch64 arm64-v8a armv7 armv7l armhf ppc64le s390x universal 64bit 64-bit 龙芯 kylin
  """

// Whether it's read as a test by its own guessed pattern, and the words that Words offers to
// switch.
fn stage_of(path: Str, stable_words: [Text]) -> (Bool, List<Text>) {
  var words = Glossary { stable_words }
  words.systems["kylin"] = :linux
  found = read_all([Entry { path }], [guess_pattern(1, path)], words)[0].found()
    else panic("its own pattern reads {path}")
  (found.release.is_test(), found.stage_words)
}

test "a machine's word, a or b and a number are a test anywhere, with that letter's switch" (
  place: Place,
  is_beta: Bool,
  is_capital: Bool,
  number: u8,
) {
  (letter, other) = if is_beta { ("b", "a") } else { ("a", "b") }
  for machine in machine_words.words() {
    word = "{machine}{letter}{number}"
    path = "{place.before}{if is_capital { word.upper_ascii() } else { word }}{place.after}"
    expect (path, stage_of(path, [other])) == (path, (true, [letter]))
    expect (path, stage_of(path, [letter])) == (path, (false, [letter]))
  }
}

test "a word that has only some of that is stable" (place: Place) {
  for word in "amd64a amd64c1 amd64a1c amd64ab1 3f64a1 3f64a1c xamd64a1 amd64-a1 arm64-v8a".words() {
    path = "{place.before}{word}{place.after}"
    expect (path, stage_of(path, [])) == (path, (false, []))
  }
}

test "the author can say that a word is only part of the product's name" {
  path = "Dev-Cpp-6.3-win-x64.zip"
  expect verdict([guess_pattern(1, path)], path) == "6.3 dev, development, windows, x64"
  words = Glossary { stable_words: ["dev"] }
  expect verdict([guess_pattern(1, path)], path, words: words) == "6.3, stable, windows, x64"
}

test "a switch reaches a test word anywhere but in the Release mark" {
  spellings = """
    dev test testing pre preview previews snapshot snapshots daily dailies weekly weeklies nightlies
    canary unstable experimental insider insiders ea eap prereleases nightlybuild
    """
  for word in spellings.words() {
    words = Glossary { stable_words: [word] }
    for mark in ["2.0-{word}", "2.0{word}1", "v2.0.{word.upper_ascii()}.3", "2.0-lts-{word}"] {
      var pattern = Pattern {
        ..Pattern.unmarked(1, "{mark}.exe"),
        system: :windows,
        processor: :x64,
      }

      pattern.mark(0, pattern.pieces.size - 1, :release)
      found = read_all([Entry { path: "{mark}.exe" }], [pattern], words)[0].found()
      expect (mark, found?.release.is_test()) == (mark, true)
    }

    path = "{word}/app-2.0-linux-x64.zip"
    expect not verdict(full, path).contains(", stable,")
    expect verdict(full, path, words: words) == "2.0, stable, linux, x64"
  }
}
