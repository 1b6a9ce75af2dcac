// File endings, and what each says about a file.
import ./machine { System }

// From the easiest for a newcomer to the hardest. A button never offers one that's `unknown`.
pub type Format =
  | installer
  | app
  | disk_image
  | script
  | archive
  | debian
  | red_hat
  | program
  | unknown

pub table format_of(ending: Str) -> Format {
  "exe" or "msi" or "msix" or "dmg" or "pkg" => :installer
  "apk" or "ipa" or "hap" or "appimage" or "jar" => :app
  "iso" or "img" or "img.xz" or "img.gz"     => :disk_image
  "sh" or "run"                              => :script
  "zip" or "7z" or "tar" or "tgz" or "txz"   => :archive
  "tar.gz" or "tar.xz" or "tar.bz2" or "tar.zst" => :archive
  "deb"                                      => :debian
  "rpm"                                      => :red_hat
  ""                                         => :program
  else                                       => :unknown
}

// The one system that can open a file with this ending.
pub table system_needed_by(ending: Str) -> System? {
  "exe" or "msi" or "msix"     => :windows
  "dmg" or "pkg"               => :macos
  "deb" or "rpm" or "appimage" => :linux
  "apk"                        => :android
  "ipa"                        => :ios
  "hap"                        => :harmony
  else                         => none
}
