# Mirror Download Page Builder

Turns a mirror's directory listing into a download page on which a newcomer finds the right file. It runs in the browser with no server, and exports one HTML file, in English or Chinese, that loads nothing from anywhere. It's written in Stet, whose pages are experimental, and has only been tried in Chromium.

## Using it

It opens on a sample. Press **Start my own**, and go through the steps.

1. **Listing.** Paste the output of `find`, `ls -lR` or `rsync --list-only`, or an index page's text or HTML.
2. **Names.** Mark the release, system and processor in one name, and it reads all the names like it. **Suggest patterns** guesses the marks. Check them, since a guess can be wrong.
3. **Words.** Say what any strange word means, such as `sw_64` or `kylin`.
4. **Blocks.** Arrange button, table, archive and setup blocks.
5. **Details.** Name the page, and give the address of the listed folder.

**Preview** has the visitor switch, **Every visitor** lists all the recommendations at once, and **Files** says what became of each file. Then press **Export**. Work is kept in the browser, and **Save** makes a file to hand to next year's students. When a release comes out, paste the new listing and export again.

## Where links lead

If a text listing opens by naming a folder that holds all its other entries, as `find /srv/mirror/app` and `ls -lR app` do, that's the listed folder. Blank lines and a trailing slash make no difference, and the Listing step says which folder it took. Every link, including checksums and a setup step's `{url}`, is the address followed by the file's path below that folder. With no address it's that path alone, and a step with `{url}` is left out, since a command needs a whole address.

If a text listing's paths start with `/` and no such line opens it, no block links those files. They're reported as unplaced, with advice to list again from inside the folder, as by `find .`.

Paths from `find .`, plain `ls -lR` or rsync follow the address as they're listed. Links in pasted HTML and whole web addresses lead where they would in a browser. Export shows one file's whole link, choosing one that doesn't start from the address if there is one. Try it, since the builder never asks the mirror.

The rule has these limits:

- **Only the first line can name the folder.** Any entry outside it, such as a pasted prompt, an error message or a whole web address, means that none is taken. So does rsync's row for a folder, or an `ls` that leaves out its first heading, as a Mac's does. A path such as `app/1.10/x.exe` then follows the address whole.
- **`find *` in a folder that has only `1.10` looks just like `find 1.10`,** so the address has to be that of `1.10`. `find .` is never mistaken.
- **Marks and test words see the whole path.** Under `/srv/nightly/app` every release is a test, though `find .` there wouldn't show it. So a release, a machine or a test word in the folder's own path can change which block has a file, or leave it unplaced, but not where its link leads.

## The rules that it keeps

| Rule | Proved | Only tested |
|-|-|-|
| Releases sort by their numbers. | Releases are grouped newest first, and the first number that differs decides by its value. A test comes before the release that it leads to. Grouping loses no file and invents none. | Reading the numbers out of a name, and drawing the groups in that order. |
| A test release is never the default. | The default is the newest stable release, or the stable one that you hold it at. There's none only if no release is stable. No file of a test release is recommended. No answer under Words makes `alpha`, `beta`, `rc` or `nightly` stable. | Spotting such words in a path. A test release whose path has no word that we know will pass for stable, unless its Release mark covers the strange word. |
| A button never offers a file for the wrong machine. | Each file that's recommended to a visitor is for their system and processor. If the processor is hidden, only a file for any processor is. A known machine does get a file, from the newest stable release that has one in a known format, counting down from the default. | Reading the machine out of a name, putting the recommendation on the button, and the exported script that recognizes the visitor. |
| Every listed file is reachable or reported. | A file is reported as unplaced exactly when the page has no link to it. | Finding the files in the pasted text, writing the page as HTML, and that a visitor can get to each link. |

Finding the listed folder, where links lead, pairing files with checksums, the setup steps, saving and Undo are only tested. The proofs don't rule out a panic.

## Where the brief was silent

- **Emulation isn't a fit.** 64-bit Windows isn't offered a 32-bit build, nor Apple silicon an Intel one. Those are still in the tables.
- **The page asks when it can't tell.** Safari, Firefox and any browser on plain HTTP hide the processor, so their visitors usually answer one question first. Linux distributions aren't told apart, so a `.deb` or an `.rpm` comes after an AppImage or an archive, and says what it is.
- **A name with no processor isn't taken to run on all of them.** It stays unplaced until you say.
- **A machine that was dropped** gets its last stable release, with a note that says so.
- **A test word counts anywhere in a path,** as in `nightly/app-2.0.zip`. 2.1 and 2.1.0 are one release.
- **Checksums are paired by name,** since a listing has no contents. `x.zip.sha256` goes with `x.zip`, and `SHA256SUMS` with the files in its folder.
- **One listing is one program.** Two programs' releases would be sorted together.
- **The exported page needs JavaScript for its buttons and setup steps.** Its tables work without.

## Working on it

    stet run --watch                    # serves it on port 8080, with Node 22.15 or later
    stet prove --thorough
    stet test --thorough --scripts      # needs Chromium
    stet release                        # writes the site to site/dist

In site/src, `rules/` reads the listing and chooses the files, `output/` makes the page, `state/` holds the project, and `views/` is the builder's own screen. The page is one tree, in `output/node.stet`, which the preview draws, the export writes and the report reads. The scripts in test/ export from the built site, visit the result as 16 different browsers, and run a listing of 10,000 files.

These parts of Stet might have fitted, and were left out:

- extra/data_table draws the builder's tables, but not the download page's, which have to be plain HTML in the export.
- code_view's `CodeField` takes Tab and Enter for indenting, and a listing isn't code, so that's a plain text area.
- tree_view would show the listing by folder, but the report has to put the unplaced files first, and be searched.
- combobox is for picking by typing, and the lists here are short enough for a `<select>`.
