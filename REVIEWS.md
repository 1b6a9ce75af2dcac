# Reviews

Each review is of the commit that it names. README.md lists the faults that remain, under Known faults. The owner has answered every question below: the behavior stands.

## 2027-01-08, at 8181478

I built the site, drove it in Chromium, and read the cards in the pages that it exported. I tried listings named like those of Node, Python, Go, Firefox, LibreOffice, Ubuntu, the JDKs and others, index pages as text and HTML, odd series texts, a series with choices, revisions and setup steps, and the limits that README.md names. I also tried Undo and Redo across holds, series and listings, a reload, two tabs, and opening a project that was cut short or edited.

Following a series kept to its ticket on every release that was read rightly, and no work was lost. The slowest listing had 10,000 files in 5,000 releases, where a keystroke in Series took 3 s. The bugs are in reading names and lines, and in one note.

### Bugs, worst first

Each starts from a blank project, with the listing pasted and Suggest pressed. Export gives no warning unless one is mentioned.

**1. An alpha becomes the default, and is on the button.** This is how Python names its folders.

    3.13.0/python-3.13.0-amd64.exe
    3.14.0/python-3.14.0a1-amd64.exe
    3.14.0/amd64a1/core.msi

- Right: the default is 3.13.0, and `core.msi` is a test or is unplaced. A test release is never the default, and Words shows that `a` means a test here.
- Seen: the default is 3.14.0, which hasn't come out. Windows x64 gets "Download 3.14.0", which leads to the alpha's `core.msi`, and 3.14.0a1 is under Older releases. Following `3.14` "gives 3.14.0", with no warning.

**2. A series' first release outranks all its updates, if it has a build number.** This is how Liberica names its JDKs.

    bellsoft-jdk21+37-windows-amd64.msi
    bellsoft-jdk21.0.1+12-windows-amd64.msi
    bellsoft-jdk21.0.5+11-windows-amd64.msi
    bellsoft-jdk23.0.1+13-windows-amd64.msi

- Right: following `21` gives 21.0.5+11. `21+37` is build 37 of release 21, the oldest of the three, as `+11` is a build of 21.0.5.
- Seen: it gives 21+37, and both updates are under Older releases, so visitors miss the fixes that a series is followed for. With just the first and third files and no series, the default is 21+37 too. `21+37` also counts as in series `21.37`, and not in `21.0`.

**3. A 64-bit file is on the 32-bit button.**

    app-2.0-windows-x86_64.7z.001
    app-2.0-windows-x86_64.7z.002

- Right: they're for Windows x64, or are unplaced. A button never offers a file for the wrong machine.
- Seen: 32-bit Windows gets `app-2.0-windows-x86_64.7z.001`, and Windows x64 has no button. `app-1.0-linux-x86_64.2.tar.gz` goes to 32-bit Linux in the same way.

**4. A file whose ending has a digit is offered as a "Program", even a checksum or a `.tar.bz2`.**

    firefox-131.0-linux-x86_64.tar.bz2
    firefox-131.0-linux-x86_64.deb

- Right: the archive is on the button, as a `.tar.gz` is. README.md says that a `.deb` comes after an archive.
- Seen: every Linux x64 visitor gets the `.deb`, and the `.tar.bz2` is below it, called "Program". A plain `app-1.0.tar.bz2` isn't guessed to be source code either, as `app-1.0.tar.gz` is.

With another such ending:

    app-1.0-windows-x64.zip
    app-2.0-windows-x64.rar
    app-2.0-windows-x64.rar.sha384

- Right: a checksum is never the download.
- Seen: "Download 2.0", called "Program", leads to the `.sha384`. Beside a `.tar.gz`, its `.sha384` is under "Also for this machine". A `.qcow2`, and the first part of a `.zip.001` and `.zip.002`, are on buttons as "Program" too.

**5. A name on an index page is cut in two, and the button's link is dead.** This is one row of the page's text.

    Paint.NET 5.1.2-x64.exe    08-Jan-2024 07:45    12345678

- Right: it's one file, linked as `Paint.NET%205.1.2-x64.exe`, as it is from `find .`. A link leads to its file.
- Seen: the button leads to `5.1.2-x64.exe`, which isn't listed. Export warns of three unplaced files, which are `Paint.NET`, the date and the size, and counts the dead link as placed. `draw.io 24.7.17-windows-x64.exe` does the same.

**6. Visitors are told that a release has no build for them, when it has.**

    app-1.0-windows-x64.zip
    app-2.0-windows-x64.rar

- Right: if buttons don't offer a `.rar`, the note says that no file of 2.0 is recommended, as it does for one that's kept to the tables.
- Seen: Windows x64 reads "2.0 has no build for this machine. 1.0 is the latest stable release before it that has one." The table just below has 2.0's build for that machine.

**7. An index page's footer becomes the default release.** It takes a server that names its processor, as Apache does on Windows. With `(Ubuntu)` the line is unplaced.

    app-1.0-windows-x64.exe  2024-01-08 07:45  12M
    Apache/2.4.58 (Win64) Server at mirror.example Port 80

- Right: the default is 1.0, and the footer is skipped or unplaced. README.md says to paste an index page's text.
- Seen: the default is 2.4.58, and Windows x64's button is a dead link made from the footer.

**8. A listed file is neither on the page nor unplaced.**

    Total Commander 11.03 x64.exe     08-Jan-2024 07:45   12345678
    Total Commander 11.03 x64.exe.sha256     08-Jan-2024 07:45   64

- Right: the checksum is linked beside its file, as it is from `find .`. Every listed file is reachable or reported as unplaced.
- Seen: Export says "1 of 1 listed file". The checksum is only in the Listing step's fold of skipped lines, as "a heading". A `.rar` of that name is dropped too.

**9. A file is shown with the next file's size.** This is the HTML of IIS, which has each size before its link.

    <pre><A HREF="/">[To Parent Directory]</A><br><br> 1/8/2024  7:45 AM     88080384 <A HREF="/app/app-1.0-windows-x64.exe">app-1.0-windows-x64.exe</A><br> 1/8/2024  7:45 AM           64 <A HREF="/app/app-1.0-windows-x64.exe.sha256">app-1.0-windows-x64.exe.sha256</A><br></pre>

- Right: 84 MB, or no size.
- Seen: the button says "Installer · 64 B", and the table has 64 B too.

### For the owner to decide

I saw each of these. They could hurt a user, but may be meant.

1. **Should Export warn when a hold is lost?** Hold at 22.11.0, and paste a listing without it. The default jumps to 24.0, and Export shows only ticks, though Details says so. A hold at 2.1 is also lost when the files are renamed to 2.1.0. A series that gives nothing does warn.
2. **Should Export warn when the default leaves visitors with nothing, or with something very old?** Following `22`, with only `app-22.1.tar.gz` beside builds of 23.0, nobody has a button. With no Linux build of 22, Linux gets 4.0 and the usual note, though 23.0 has one. Export shows only ticks for both.
3. **Should buttons offer more endings?** `.rar` gets no button, nor does Godot's `Godot_v4.3-stable_win64.exe.zip`. They count as placed, and a Prefer can't bring them in.
4. **Should a half-finished sync reach the button?** rsync's `.~tmp~/app-2.0-windows-x64.exe` becomes the default without Suggest. With Suggest, so does its `.app-3.0-windows-x64.exe.Ab12Cd`. So do an empty folder `2.0/win-x64` from `find .`, and a link to a folder, `app-2.0-linux-x64`, from `ls -lR`.
5. **Should more listings be refused, or warned of?** `find app -type f` doubles `app/` in every link, and `find *` beside a lone `1.10` leaves that folder out. A link in HTML loses its `?token=1`, and its `<base>` is ignored. Export shows only ticks for those, and its sample link is the one clue. `tree -i` and `ls -lgo` give dead links that count as placed, too.
6. **Should more revisions stay in their release?** `app-3.5-1.2.x86_64.rpm` makes 3.5-1.2 the default, and Windows reads that it has no build. Beside an `.exe` and a `.deb` of 3.5-1, the `.deb` of 3.5-2 is archived as older. Packages of `2024-09` and `2024-10` are both release 2024.
7. **Should Suggest take every `.apk` for Android's?** Alpine's `aarch64/curl-8.11.0-r2.apk` is offered to phones.

The owner has already ruled on these, and they still behave as README.md says. `app-2.0-CTP1-windows-x64.exe` passes for stable, a date or `plugin-9.0` outranks 2.0, `android/app-1.0-linux-arm64.zip` is offered to Linux, and a pasted prompt gives dead links.

## 2027-01-08, at 47b96e3

This one looks where the review above didn't, and repeats none of its findings. In Chromium, on the built site and the pages that it exported, I tried marks made by hand, words after a release's numbers, Rust's and protoc's names for machines, the pairing of checksums and signatures, the commands in setup steps, and more kinds of index page. I also tried Undo while typing, and the exported page at a phone's width and without JavaScript.

A project with every kind of block came back the same from Save and Open, and markup in its texts was escaped. A listing too large for the browser to keep was warned of. 300 listings of random text, with random marks, gave no panic. A flat folder of 10,000 files with 1,000 lists of checksums took at most 1.2 s for a step.

### Bugs, worst first

Each starts from a blank project, with the listing pasted and Suggest pressed. Export gives no warning unless one is mentioned.

**1. Marking an edition changes the release, and an old one becomes the default.** Click `java` with the Edition pen, so that `java` is the edition and `2024-12` the release.

    eclipse-java-2024-12-R-win32-x86_64.zip
    eclipse-java-2025-03-R-win32-x86_64.zip

- Right: the default is 2025-03. The marks are correct, and releases sort by their numbers.
- Seen: the button says "Download 12", of edition "java-2024", and leads to the 2024 file. The 2025 one is under Older releases, as "03". So even the marked name isn't read as its card shows, though that says "Reads 2 files".
- With `server` as the edition, `mysql-server-8.0.40-2.x86_64.rpm` is release 2, and beats `mysql-server-8.4.3-1.x86_64.rpm`. With `pro`, `app_pro_1_9_windows_x64.exe` beats `app_pro_2_0_windows_x64.exe`.
- It can come with a later listing. Mark `desktop` in `app-desktop-2.0-windows-x64.exe`, which is read rightly, and then add `app-desktop-1.9-3-windows-x64.exe`. That's now the default, as release 3.

**2. A release outranks its own patch or service pack.**

    app-2.0-release-windows-x64.exe
    app-2.0-patch1-windows-x64.exe

- Right: the default is 2.0-patch1, which mends the release. The builder knows both words, and takes both for stable.
- Seen: the default is 2.0-release, and the patch is under Older releases. Likewise `2.0.RELEASE` beats `2.0.p1`, and `2.0-stable` beats `2.0-sp1`.

**3. An Android build is on a Linux button.** This is how Rust's targets are named.

    app-1.0-armv7-linux-androideabi.tar.gz
    app-1.0-armv7-unknown-linux-gnueabihf.tar.gz

- Right: 32-bit ARM Linux gets the second. The first is Android's, or is unplaced, as `aarch64-linux-android` is. A button never offers a file for the wrong machine.
- Seen: Linux's button has the Android build, with its own below it, and Android has no button. Suggest marks `linux`, and nothing asks about `androideabi`.

**4. The text of an IIS index page gives dead links.** The review above has its HTML, where the links are right.

     1/8/2024  7:45 AM     88080384 app-1.0-windows-x64.exe

- Right: it's one file, `app-1.0-windows-x64.exe`, or the line is unplaced. README.md says to paste an index page's text.
- Seen: the button leads to `88080384%20app-1.0-windows-x64.exe`. Export counts that as placed, and warns only that the date and the time are unplaced.

**5. In HTML, a link that's commented out is offered, and a real one can vanish.**

    <a href="app-1.0-windows-x64.exe">1.0</a>
    <!-- <a href="app-2.0-windows-x64.exe">2.0</a> -->

- Right: the default is 1.0. No browser shows the other, and that's how a release is withdrawn from a page that's kept by hand.
- Seen: the default is 2.0, and it's on the button.

With spaces around the `=`, which HTML allows:

    <a href="app-1.0-windows-x64.exe">1.0</a> <a href = "app-2.0-windows-x64.exe">2.0</a>

- Right: the default is 2.0, or its file is reported. Every listed file is reachable or reported as unplaced.
- Seen: Export says "1 of 1 listed file", and 2.0 isn't even among the skipped lines. `Href=` does the same.

**6. A file is given another release's checksums.**

    app_1_0_0_windows_x64.exe
    app_1_0_0_checksums.txt
    app_1_1_0_windows_x64.exe
    app_1_1_0_checksums.txt

- Right: 1_1_0 has only its own list, as it would if it were spelled 1.1.0.
- Seen: its card has two links called "Checksum list", and the first is 1_0_0's. `app-2024-02-01-windows-x64.exe` gets `app-2024-01-02.sha256` ahead of its own in the same way.

**7. One signature is given to two files.**

    app-1.0-windows-x64.exe
    app-1.0-windows-x64.zip
    app-1.0-windows-x64.asc

- Right: at most one has it, or it's unplaced. README.md says that a signature is for one file.
- Seen: both have it as their "Signature", so a visitor who checks the wrong one is told that it's bad. `app-1.0.sig` likewise goes to both `app-1.0.exe` and the source, `app-1.0.tar.gz`.

**8. A patch is the download, as a "Program".** Its ending has no digit, unlike those of bug 4 above.

    app-1.0-linux-x64.tar.gz
    app-2.0-linux-x64.patch

- Right: Linux x64 gets the archive. A `.patch` is neither a program nor an ending that buttons offer.
- Seen: "Download 2.0", called "Program", leads to the `.patch`. So does a library's `.a`.

**9. A shell's variable in a setup step is overwritten.** List `app_2.0_amd64.deb`, and add a Setup block with these steps.

    $ release=$(lsb_release -cs)
    $ echo "deb https://mirror.example/app ${release} main"

- Right: `${release}` stays, as `${HOME}` does. It's the shell's, and visitors will paste it.
- Seen: they're shown `echo "deb https://mirror.example/app $2.0 main"`.

### For the owner to decide

I saw each of these. They could hurt a user, but may be meant.

1. **Should two index pages, pasted one after the other, be read or warned of?** An index page shows one folder, so that's the obvious way to list two releases. With `Index of /app/2.0/` and then `Index of /app/1.0/`, both headings are skipped, so no address makes both releases' links work. The second `SHA256SUMS` is skipped as "listed twice", and both releases link the same one. Export shows only ticks.
2. **Should a word or a system's version after the numbers make a newer release?** Beside `app-2.0-windows-x64.exe`, `app-2.0-release-android-arm64.apk` makes 2.0-release the default. Windows reads that it has no build, and its file is archived as older. `app_2.0_24.04_amd64.deb` and `app-2.0-10.15-macos-x64.dmg` do the same. The last is read by the Windows file's pattern, so it has no marks of its own to correct.
3. **Should Suggest hold back when a name has two numbers?** `Fedora-Server-40-1.14-x86_64.iso` is release 1.14, and beats Fedora 41's `41-1.4`. `app-macos10.15-x64-2.0.dmg` is release 10.15. README.md says that a guess can be wrong, and marking by hand mends Fedora's, but Export shows only ticks.
4. **Should a file for any processor stand in for the question?** Beside `app_2.0-1_amd64.deb`, `app-doc_2.0-1_all.deb` is on the button for every other Linux machine. That includes a visitor on x64 whose browser hides the processor, who is never asked for it. Tables only is the remedy.
5. **Should the author be told when a setup step is hidden, or its commands won't work together?** With only a `checksums.txt`, a step with `$ {verify}` and then `$ sh {file}` is dropped whole, and visitors read just the next one, "You're done." For `jdk-21.0.5+11-linux-x64.tar.gz`, `curl -O {url}` saves a name with `%2B`, which isn't the `{file}` of the next command. `sh "{file}"` gets two pairs of quotes if the name has a space, and so is unquoted.
6. **Should files with the same name show their folders?** Firefox's `win64/ach/`, `win64/en-US/` and `win64/zh-CN/` give three rows that read just alike, and the button has the first, in Acholi. A Prefer can move the button, but a visitor can't tell the rest apart.
7. **Should Undo keep two sittings in one field apart?** Write a block's steps, go to Details, export, come back, and type over them. Undo goes back to `Open {file}.`, and Redo to the slip, so neither gives the steps. Ctrl+Z in the field does, but not once Undo has been pressed.
