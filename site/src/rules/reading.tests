import ./guess { guess_pattern }
import ./helpers { full, marked, verdict }

test "a strange word waits for the author's answer" {
  path = "app-2.0-kylin-aarch64.deb"
  expect verdict(full, path) == "Say which system “kylin” means."
  var words = Glossary {}
  words.systems["kylin"] = :linux
  expect verdict(full, path, words: words) == "2.0, stable, linux, arm64"
}

test "a name with no processor isn't taken to run on all of them" {
  var pattern = guess_pattern(1, "app-1.0.exe")
  expect verdict([pattern], "app-2.0.exe") == Problem.no_processor.explain()
  pattern.processor = :x86
  expect verdict([pattern], "app-2.0.exe") == "2.0, stable, windows, x86"
  expect verdict([pattern], "arm64/app-2.0.exe") == Problem.conflict("arm64").explain()
}

test "an ending, an edition or a folder that names another machine stops the file" {
  expect verdict(full, "app-2.0-linux-x64.exe") == Problem.conflict(".exe").explain()
  pattern = Pattern {
    ..marked("app-1.0-x64-lite.zip", [("1.0", :release), ("x64", :processor), ("lite", :edition)]),
    system: :windows,
  }

  expect verdict([pattern], "app-1.0-x64-full.zip") == "1.0, stable, windows, x64"
  expect verdict([pattern], "app-1.0-x64-full-mac.zip") == Problem.conflict("mac").explain()
  expect verdict([pattern], "app-1.0-x64-arm64.zip") == Problem.conflict("arm64").explain()
  expect verdict([pattern], "app-1.0-64-arm64.zip") == Problem.no_pattern.explain()
  expect verdict([pattern], "linux/app-1.0-x64-full.zip") == Problem.conflict("linux").explain()
}

test "a word that names another machine counts where it runs into Chinese" {
  pattern = Pattern { ..guess_pattern(1, "app-1.0.zip"), system: :windows, processor: :arm64 }
  expect verdict([pattern], "Windows版/app-1.0.zip") == "1.0, stable, windows, arm64"
  expect verdict([pattern], "Mac版/app-1.0.zip") == Problem.conflict("mac").explain()
  expect verdict([pattern], "适用于Intel芯片/app-1.0.zip") == Problem.conflict("intel").explain()
}

test "another processor's width isn't taken for Intel's" {
  var words = Glossary {}
  words.systems["winarm"] = :windows
  vlc = [guess_pattern(1, "vlc-3.0.21-win64.exe")]
  expect verdict(vlc, "vlc-3.0.22-winarm64.exe", words: words) == Problem.no_pattern.explain()
  expect verdict(vlc, "aarch64/vlc-3.0.22-win64.exe") == Problem.no_pattern.explain()
  expect verdict(vlc, "x86/vlc-3.0.22-win64.exe") == "3.0.22, stable, windows, x64"

  image =
    marked("os_20_lite_x86_64.iso", [("20", :release), ("lite", :edition), ("x86_64", :processor)])
  expect verdict([Pattern { ..image, system: :any_computer }], "os_20_lite_sw_64.iso")
    == "Say which processor “sw_64” means."
}

test "an answer doesn't spread to a folder for another machine, or out of one" {
  (example, path) = each(
    ("app-1.0.zip", "arm/app-1.0.zip"),
    ("app-1.0.zip", "M4/app-1.0.zip"),
    ("app-1.0.zip", "苹果/app-1.0.zip"),
    ("app-1.0.zip", "鸿蒙版/app-1.0.zip"),
    ("安卓/app-1.0.zip", "苹果/app-1.0.zip"),
    ("Mac版/app-1.0.zip", "app-1.0.zip"),
  )
  pattern = Pattern { ..guess_pattern(1, example), system: :macos, processor: :x64 }
  expect verdict([pattern], example) == "1.0, stable, macos, x64"
  expect verdict([pattern], path) == Problem.no_pattern.explain()
}

test "a later pattern takes a name that an earlier one is stuck on" {
  own = Pattern { ..guess_pattern(2, "app-1.0-win-portable.zip"), processor: :x64 }
  expect verdict(full, "app-2.0-win-portable.zip") == "Say which processor “portable” means."
  expect verdict(full + [own], "app-2.0-win-portable.zip") == "2.0, stable, windows, x64"
}

expect verdict(full, "app-1.0-linux-x64.ta{each("..>", "…")}") == Problem.cut_short.explain()

test "a full path with no listed folder is still matched, unless its name is damaged too" {
  (path, pattern_id) =
    each(("/srv/app-1.0-linux-x64.zip", some(1)), (`/srv/a\b/app-1.0-linux-x64.zip`, none))
  file = read_all([Entry { path, has_unknown_folder: true }], full, Glossary {})[0]
  expect file.found()?.pattern_id == pattern_id and file.problem() is not none
}

test "no name makes guessing or reading panic" (before: Text, after: Text) {
  path = "{before}1.2{after}"
  _ = verdict(full + [guess_pattern(2, path)], path)
}

// Each has the word in another place, where it's a mark, a clue or neither.
table Triple    | path: Str {
  gnu           | "app-1.0-armv7-linux-gnu.tar.gz"
  plain         | "app-1.0-armv7-linux.tar.gz"
  unnamed       | "app-1.0-armv7.tar.gz"
  triple        | "app-1.0-armv7-linux-android.tar.gz"
  vendor        | "app-1.0-armv7-unknown-linux-android.tar.gz"
  alone         | "app-1.0-armv7-android.tar.gz"
  folder        | "android/app-1.0-armv7.tar.gz"
  triple_folder | "armv7-linux-android/app-1.0.tar.gz"
  last          | "app-1.0-armv7.android"
  leveled       | "app-1.0-armv7-linux-android21.tar.gz"
}

// The pattern is guessed from the example, and may have its last word marked as an edition.
fn verdict_on(path: Str, example: Str, has_edition: Bool) -> Text {
  var pattern = Pattern { ..guess_pattern(1, example), system: :linux, processor: :arm32 }
  if has_edition { pattern.toggle(pattern.pieces.size - 1, :edition) }
  verdict([pattern], path)
}

test "androideabi counts wherever android does" (example: Triple, has_edition: Bool) {
  for file in Triple.all {
    expect (file, verdict_on(with_abi(file.path), with_abi(example.path), has_edition))
      == (file, with_abi(verdict_on(file.path, example.path, has_edition)))
  }
}

// The system's own name in a verdict has a comma after it.
fn with_abi(text: Str) -> Text { text.replace("android", "androideabi").replace("eabi,", ",") }
