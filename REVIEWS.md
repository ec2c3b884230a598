# Reviews
Since fixed: bugs 1 and 2 of the first review, bugs 1, 2 and 4 of the second, and the gaps about a
table's rows and `imagesrcset`. The owner has settled that `skip` stays as it is.

## 2027-01-09, at d4e2aa6
I ran the built server against a client of my own. There's no browser here, so each bug gives the
bytes that were sent, and what a browser does with those is from the HTML and CSS standards.

**Tried, with nothing wrong:** odd and non-UTF-8 names, 14,787 names that differ by case or accent,
1,900 nested folders, and 360 random collections of broken markup on three devices, each also read in
cardfuls. Files cut short, replaced, or swapped for a pipe or a private link during a download, and the
whole collection swapped. Kills during `OPEN`, five `OPEN`s at once, data files cut short, and `--data`
reached through a link. Malformed requests, the quota on readers, a page of 200,000 rows, and downloads
near and over 500,000 names. No name clashed or changed, nothing private was read, and nothing panicked.

### Bugs, worst first
1. **One dead symbolic link can stop the server for every reader.**
   - Input: `www` is a link to `comic`, and the server has `--collection www`. The collection has
     `a.png`, `extras/poster.png`, and a link `poster.png` to the absolute path of
     `www/extras/poster.png`. That works. Now replace the folder `extras` with a plain file.
   - Right: the link is left out and logged, as NOTES.md says of one that leads nowhere.
   - Seen: every `OPEN` gets `ERR down`, and a restart exits 1 with `"www/poster.png": it isn't a
     folder`. A link that doubles a `/` in the collection's own path does the same, with no `www`.
2. **A split picture gets no link to its parts unless it's an `<img>`'s `src`.**
   - Input: `max-file=4096`, and `<img src="a.png" srcset="a_2x.png 2x">`, where `a.png` has 3,000
     bytes and `a_2x.png` 9,000.
   - Right: NOTES.md says that a link to a split picture's parts is added after it.
   - Seen: `<img src="a.png" srcset="a_2x.png.html 2x">` and nothing more. A sharp screen loads the
     contents page as the picture, so it shows no strip and no link, though `a.png` fits. It's the same
     for a `<picture>`'s `<source>`, an `<img>` with only a `srcset`, and `<input type=image>`.
3. **A page is cut inside a form, so its button leads nowhere.**
   - Input: `max-file=4096`, and an `archive.html` of `<!doctype html><title>A</title><body>\n` and then
     `<form action="sN.html">\n<b>Chapter N</b>\n<input type="submit" value="Read">\n</form>\n` for N
     from 0 to 199, with each `sN.html` there.
   - Right: each button opens its chapter. NOTES.md counts `action` as a link, and rule 3 keeps those.
   - Seen: `archive.2.html` ends with chapter 75's form and no button, and `archive.3.html` begins
     with the button in no form. Chapters 112 and 149 are lost likewise.
4. **A style sheet with an `integrity` hash no longer loads once it's adjusted.**
   - Input: any reader. `site.css` is `body{background:url(/bg.png)}`, and a page has
     `<link rel=stylesheet href=site.css integrity="sha256-…">` with that file's hash.
   - Right: the page still loads its styles, by rule 3.
   - Seen: the style sheet now has `url(bg.png)`, and the page has the old hash, so a browser refuses it.
5. **Links are missed after ordinary Japanese text in the older encodings.**
   - Input: `forbid=?`, with `Who?.html` and `bg.png` there. One page, in ISO-2022-JP, is
     `<meta charset="iso-2022-jp">次へ <a href="Who%3F.html">Next</a>`. Another, in Shift_JIS, is
     `<meta charset="shift_jis"><style>p:after{content:"表"}p{background:url(/bg.png)}</style>`.
   - Right: `Who_.html` and `url(bg.png)`, by rule 3, and a pick of the second page brings `bg.png`.
   - Seen: both pages are sent unchanged, so both links are broken, and the pick has just the page.
6. **An inline icon is only on the sheet that defines it.**
   - Input: `max-file=4096`, and an `icons.html` with `<svg hidden><symbol id="next">…</symbol></svg>`
     in its body, and then 100 of `<p><a href="s1.html"><svg><use href="#next"/></svg></a></p>`.
   - Right: each sheet shows the icon, by rule 3.
   - Seen: later sheets have `<use href="icons.html#next"/>`. A `<use>` can't load from another HTML
     page, so those links have nothing to see or click.
7. **An empty link under a `<base>` leads to the wrong page.**
   - Input: any reader, an `index.html`, and a `b.html` of `<base href="/"><a href="">Home</a>`.
   - Right: it opens `index.html`, as it did in the original.
   - Seen: `<base href="#"><a href="">Home</a>`, which opens `b.html`.
8. **A symbolic link that passes through something private can be delivered.**
   - Input: `--collection` is the absolute path of `www`, as in bug 1. `.git/up` is a link to
     `../a.png`, and `g` is a link to the absolute path of `www/.git/up`.
   - Right: `g` is left out. NOTES.md says so, even though it ends at a public file.
   - Seen: `g` is listed and can be read. Only the public file's bytes are sent.

### For the owner to decide
I tried each of these. Most are gaps that README.md or NOTES.md names.
- **`skip` doesn't keep out what a page loads,** though the ticket says that a skipped file isn't listed
  and uses no room. With `<img src="a.png" srcset="print/a.png 4x">`, `PICK skip=print/` still lists
  the print master. If that's larger than `room`, the page and `a.png` are passed over too.
- **New strips can break links in pages that are already saved.** With a newest-first archive of 300
  strips at `max-file=4096`, adding 30 left 123 saved pages pointing at a sheet that no longer has their
  anchor. A full update mends them, but cards from before and after the change don't fit together.
- **Strangers can fill the data folder.** Five readers with `max-file=4096`, on twenty years of 200 KB
  strips, added about 100 MB in eight seconds. An address may add 100 an hour, and they're kept for good.
- **One large new file can lock a reader out.** A 600 MB zip took such a reader past 500,000 names, and
  their `OPEN` got `ERR too_many` until it was removed. `skip` can't help, since it needs an `OPEN`.
- **A style sheet over `max-file` leaves its pages without styles.**
- **A page that can't be cut has broken links once its parts are joined.** One long script is enough.
  So is a paragraph of 1,500 Japanese characters at `max-file=4096`, since it has no spaces.
- **Later sheets lose what was open at the cut.** A table's rows run together as plain text, and a style
  sheet that's linked from the body only reaches the first sheet.
- **Some URLs aren't adjusted,** and break if their target is renamed: those in scripts, `.svg` and
  `.xhtml`, as README.md says, and also in `.shtml`, `srcdoc`, `longdesc`, `cite` and `imagesrcset`.

## 2027-01-09, a second look, at 555b461
The code is the same, so all of the above still stands, and none of it is repeated here. Again there
was no browser, so I saw the bytes that were sent, and took what a browser does from the standards.

**Tried, with nothing wrong:** 573 random collections, each changed ten times and read on four devices,
with files that grow, shrink, vanish, become folders or want the name of a sheet or a part. No path
passed to another file, every link to a file or an anchor led to it, and a second `OPEN` always agreed.
Failing writes to the data folder, running out of file descriptors, and 95 costly readers at once, beside
whom an ordinary `OPEN` took about two seconds at most. A 5 GB file at FAT32's limit, dates from 1901 to
2445, sockets, paths over 4,096 bytes, CRLF and half-closed connections, stray bytes in UTF-8, and
fifteen shapes of page at 40,000 repeats. Nothing panicked.

### Bugs, worst first
1. **The names of private folders can be listed, if a folder becomes a link during a scan.**
   - Input: the collection has `strips/a.png` and `.git/refs/heads/secret-ending/x`. Add a 1 GB `all.zip`
     and `z.zip`, so that the scan takes a while, and send `OPEN`. After 0.3 s, move `strips` away, and
     put a symbolic link `strips -> .git` in its place.
   - Right: README.md says that all that's inside `.git` is left out, and any link to it.
   - Seen, in both of two tries: the listing has the folders `strips/refs`, `strips/refs/heads` and
     `strips/refs/heads/secret-ending`. No private file is listed, and the next `OPEN` is right. A link
     that leads out of the collection showed nothing.
2. **A link to a strip's anchor opens a sheet that doesn't have the strip.**
   - Input: `max-file=65536`, and an `archive.html` of `<!doctype html><title>A</title><body>\n` and then
     `<a name="sN"></a><img src="N.png" alt="Strip N">\n` for N from 0 to 7,304. Another page links to
     `archive.html#s1172`.
   - Right: that shows strip 1172, by rule 3.
   - Seen: it opens the first sheet, which ends with the empty anchor and "Continued". The strip is on
     the second. That happens at all 6 cuts, and with `max-file=4096` at 113 of 129.
3. **A page that fits comes as raw parts, because it was once too large.**
   - Input: `max-file=4096`. `OPEN` while `map.html` is `<body>` and 300 of `<p>Filler text</p>\n`. Then
     make it `<body><img src="a.png" usemap="#m"><map name="m">`, `<area coords="0,N,9,9" href="#sN">`
     for N from 0 to 74, `</map>`, and `<p id="sN">x</p>` for each N. That's 4,000 bytes. `OPEN` again.
   - Right: the page as it is, since only oversized files are split. A new reader gets just that.
   - Seen: `map.html` says that it's "too large for this device", and offers "Part 1 of 1", so a link to
     one of its anchors shows no content. With N only to 69, it's needlessly cut into two sheets.
4. **A table row's anchor is lost on every sheet but the first.**
   - Input: `max-file=4096`, and an `archive.html` of `<!doctype html><title>A</title><body><table>\n`,
     `<tr id="sN"><td>Strip N</td></tr>\n` for N from 0 to 299, and `</table>`. Another page links to
     `archive.html#s250`.
   - Right: it opens at row 250. README.md says that it leads to the sheet that has the anchor.
   - Seen: it leads to `archive.3.html#s250`, which has `<tr>`s and no `<table>`. A browser drops those
     tags with their ids, so it opens at row 176. The review above only noted how such rows look.
5. **A picture that a page hands to its style sheet no longer loads.**
   - Input: any reader. `css/site.css` is `.strip{background:var(--pic)}`, `img/a.png` is there, and
     `index.html` links that style sheet and has `<div class=strip style="--pic:url(/img/a.png)">`.
   - Right: the picture is shown, by rule 3.
   - Seen: `--pic:url(img/a.png)`. A browser reads such a URL from the style sheet that uses it, so it
     looks for `css/img/a.png`.
6. **An inline icon is lost under a `<base>`, even on a page that isn't cut.**
   - Input: any reader, an `index.html`, and a `2006/a.html` of
     `<base href="/"><svg><symbol id="next"></symbol></svg><svg><use href="#next"/></svg>`.
   - Right: `#next` stays, since browsers take it for the same page's, whatever the base.
   - Seen: `<use href="../index.html#next"/>`, which shows nothing.
7. **Escapes are added to a fragment or a query, which can change what it opens.**
   - Input: any reader, and `<a href="v.html#!/5">`, where `v.html` shows the strip that `location.hash`
     names. Or a page that's saved in UTF-8 and is
     `<meta charset="iso-8859-1"><a href="#été">x</a><h2 id="été">`.
   - Right: both still work, by rule 3. No file is renamed, and both would work if they were left alone.
   - Seen: `v.html#%21/5`, and `#%C3%A9t%C3%A9`, though the device reads that id as `Ã©tÃ©`. Likewise
     `?s=2006,4` becomes `?s=2006%2C4`, and the range `#:~:text=one,two` becomes `#:~:text=one%2Ctwo`.
8. **Links are missed after some rare but valid markup.**
   - Input: any reader, an `a.png`, and any of these. A style sheet with Windows line ends, of
     `p{content:"a\`, CR LF, and `b";background:url(/a.png)}`. A page of
     `<img src=/a.png><template><base href="http://x/"></template>`, or of
     `<iframe><title></iframe><img src=/a.png>`.
   - Right: `a.png`, by rule 3.
   - Seen: `/a.png` stays, and doesn't work on the device.

### For the owner to decide
- **Renaming a folder can lock a reader out for good,** since old names count toward the 500,000. With
  `max-file=4096` and twenty years of 200 KB strips, renaming `strips` to `comics` gave `ERR too_many`,
  also after a restart. A new reader with the same limits was served.
- **Reading a cardful at a time can miss new strips without a word.** Once `NEXT` is past the pages, as
  with `extras/1.zip`, a strip that's added is on no later card, and the last reply has no `NEXT` and
  `PASSED` 0. If a new page loads the file that's `NEXT`, that `from` gets `ERR missing`.
- **A file that's written through a memory map can keep a stale hash.** Change a byte in one, wait 3.5 s,
  `OPEN`, and change the next byte. A new `OPEN` lists the old hash, and `READ` sends the new bytes under
  it, so a resumed file could mix versions. README.md says that it relies on the disk's times.
- **Clearing a `<base>` breaks the URLs that aren't adjusted,** such as a script's or a `data-src`.
  README.md only warns that those break if their target is renamed.
- **"Continued" obeys `<base target="main">`,** so a framed menu's next sheet opens in the strip's frame.
- **A file's parts needn't share a name.** Beside a real `a.zip.001`, the parts of `a.zip` are
  `a.zip_2.001`, `a.zip.002` and `a.zip.003`. Its contents page is right, but joining by name isn't.
- **One large new file holds up every `OPEN`** while it's hashed. With 40 GB, another reader waited a
  minute and got `ERR busy`. A download that was already open went on.
- **If `.htpasswd` is itself a link** to `secrets/pw`, the passwords are delivered under that name.
