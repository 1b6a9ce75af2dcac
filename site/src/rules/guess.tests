import ./helpers { sketch }
import ./machine { System }

fn guessed(path: Str) -> Text { sketch(guess_pattern(1, path)) }

test "names from real mirrors" {
  expect guessed("v20.11.0/node-v20.11.0-darwin-arm64.tar.gz")
    == "v20.11.0/node-[release v20.11.0]-[system darwin]-[processor arm64]"
  expect guessed("go1.22rc1.linux-386.tar.gz")
    == "go[release 1.22rc1].[system linux]-[processor 386]"
  expect guessed("Anaconda3-2024.10-1-MacOSX-x86_64.pkg")
    == "Anaconda3-[release 2024.10-1]-[system MacOSX]-[processor x86_64]"
  expect guessed("vlc-3.0.21-win64.exe") == "vlc-[release 3.0.21]-[system win][processor 64]"
  expect guessed("Git-2.45.1-64-bit.exe") == "Git-[release 2.45.1]-[processor 64-bit]"
  expect guessed("VSCodium-win32-x64-1.90.2.zip")
    == "VSCodium-[system win32]-[processor x64]-[release 1.90.2]"
  expect guessed("android-studio-2024.1-windows.exe")
    == "android-studio-[release 2024.1]-[system windows]"
  expect guessed("openssl-1.1.1w.tar.gz") == "openssl-[release 1.1.1w]"
  expect guessed("boost_1_84_0.zip") == "boost_[release 1_84_0]"
  expect guessed("128.0/mac/Firefox.dmg") == "[release 128.0]/[system mac]/Firefox"
}

test "a strange processor's width isn't taken for Intel's" {
  expect guessed("app-1.0-linux-sw_64.zip") == "app-[release 1.0]-[system linux]-[processor sw_64]"
  expect guessed("vlc-3.0.22-winarm64.exe") == "vlc-[release 3.0.22]-[processor winarm64]"
  expect guessed("arm/app-1.0-linux-32.zip") == "arm/app-[release 1.0]-[system linux]-32"
}

test "an ending gives the system, but never the processor" {
  installer = guess_pattern(1, "python-3.12.1.exe")
  expect installer.system == System.windows and installer.processor is none
  expect guess_pattern(1, "ubuntu-24.04-desktop-amd64.iso").system == System.any_computer
  expect guess_pattern(1, "app-1.0.tar.xz").system == System.source
}

test "a name that speaks of two machines is left for the author to mark" {
  for path in [
    "app-1.0-win64-arm.zip", "app-1.0-mac64-m1.zip", "app-1.0-all-windows-x64.zip",
    "app-1.0-intel-linux-arm64.zip", "app-1.0-linux-intel-32.zip", "app-1.0-windows-all-in-one.exe",
  ] {
    expect not guess_pattern(1, path).has_mark(:processor)
  }

  triple = guess_pattern(1, "app-1.0-aarch64-linux-android.tar.gz")
  expect not triple.has_mark(:system) and triple.system is none
}

expect not has_release("Miniconda3-latest-Linux-x86_64.sh")
