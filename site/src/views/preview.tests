import test_tabs { css, open_tab }
import ./helpers { offered, switch_to }

with test_tabs

test "the button follows the visitor switch" {
  tab = open_tab("/")
  expect tab.texts(css(".dl-button span")) == ["Download Inkstone 2.10.0", "Installer · 77 MB"]
  expect offered(tab) == ["inkstone-2.10.0-windows-x64.exe", "inkstone-2.10.0-windows-x64.zip"]

  switch_to(tab, "Linux")
  switch_to(tab, "LoongArch")
  address = "https://mirrors.qinghe.example/inkstone/2.10.0/inkstone_2.10.0_loong64.deb"
  expect tab.texts(css(".dl-for")) == ["For Linux · LoongArch"]
  expect tab.attribute(css(".dl-button"), "href") == address
  expect tab.attribute(css(".dl-chosen a"), "href") == "{address}.sha256"

  tab.click(css(".dl-button"))
  expect tab.is_visible("This link leads to {address}")
}

test "a dropped machine is told that its release is older" {
  tab = open_tab("/")
  switch_to(tab, "Intel / AMD 32-bit")
  expect offered(tab) == ["inkstone-2.9.0-windows-x86.exe"]
  expect tab.is_visible("Download Inkstone 2.9.0")
  expect tab.has_text(css(".dl-card"), "2.10.0 has no build for this machine. 2.9.0 is")
}

test "a machine with only a beta gets no button" {
  tab = open_tab("/")
  switch_to(tab, "Linux")
  switch_to(tab, "RISC-V")
  expect tab.count(css(".dl-card a")) == 0
  expect tab.is_visible("There's no recommended download for this machine.")
}

test "an unknown visitor answers two questions to reach their file" {
  tab = open_tab("/")
  switch_to(tab, "Unknown")
  tab.click(css(".dl-card button", text: "macOS"))
  expect offered(tab) == [] and tab.texts(css(".dl-card button")) == ["Apple silicon", "Intel"]
  tab.click(css(".dl-card button", text: "Intel"))
  expect offered(tab) == ["inkstone-2.10.0-macos-x64.dmg"]
}

test "each visitor gets the setup steps for their own system and file" {
  tab = open_tab("/")
  switch_to(tab, "Intel / AMD 32-bit")
  expect tab.texts(css(".dl-command"))
    == ["certutil -hashfile inkstone-2.9.0-windows-x86.exe SHA256"]
  switch_to(tab, "macOS")
  expect tab.texts(css(".dl-steps li")) == [
    "Open inkstone-2.10.0-macos-arm64.dmg from your Downloads folder.",
    "Drag Inkstone into Applications.",
  ]
  switch_to(tab, "Hidden")
  expect tab.count(css(".dl-steps")) == 0
}
