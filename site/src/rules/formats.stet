// File endings, and what each says about a file.
import ./machine { Machine, System }

// From the easiest for a newcomer to the hardest. A button never offers one that's `unknown`.
pub type Format =
  | installer
  | app
  | disk_image
  | script
  | archive
  | debian
  | red_hat
  | program
  | unknown

pub fn Format.is_package(self) -> Bool { self is :debian | :red_hat }

pub table format_of(ending: Str) -> Format {
  "exe" or "msi" or "msix" or "dmg" or "pkg" => :installer
  "apk" or "ipa" or "hap" or "appimage" or "jar" => :app
  "iso" or "img" or "img.xz" or "img.gz"     => :disk_image
  "sh" or "run"                              => :script
  "zip" or "7z" or "tar" or "tgz" or "txz"   => :archive
  "tar.gz" or "tar.xz" or "tar.bz2" or "tar.zst" => :archive
  "deb"                                      => :debian
  "rpm"                                      => :red_hat
  ""                                         => :program
  else                                       => :unknown
}

// The one system that can open a file with this ending.
pub table system_needed_by(ending: Str) -> System? {
  "exe" or "msi" or "msix"     => :windows
  "dmg" or "pkg"               => :macos
  "deb" or "rpm" or "appimage" => :linux
  "apk"                        => :android
  "ipa"                        => :ios
  "hap"                        => :harmony
  else                         => none
}

// The same from the visitor's side, written apart so that a slip in the table is noticed.
pub spec fn can_open(visitor: Machine, ending: Str) -> Bool {
  (visitor.system == System.windows or ending is not ("exe" | "msi" | "msix"))
    and (visitor.system == System.macos or ending is not ("dmg" | "pkg"))
    and (visitor.system == System.linux or ending is not ("deb" | "rpm" | "appimage"))
    and (visitor.system == System.android or ending != "apk")
    and (visitor.system == System.ios or ending != "ipa")
    and (visitor.system == System.harmony or ending != "hap")
}
