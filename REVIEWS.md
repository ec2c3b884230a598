# Reviews

## 2027-01-09, at d4e2aa6
I ran the built server against a client of my own. There's no browser here, so each bug gives the
bytes that were sent, and what a browser does with those is from the HTML and CSS standards.

**Tried, with nothing wrong:** odd and non-UTF-8 names, 14,787 names that differ by case or accent,
1,900 nested folders, and 360 random collections of broken markup on three devices, each also read in
cardfuls. Files cut short, replaced, or swapped for a pipe or a private link during a download, and the
whole collection swapped. Kills during `OPEN`, five `OPEN`s at once, data files cut short, and `--data`
reached through a link. Malformed requests, the quota on readers, a page of 200,000 rows, and downloads
near and over 500,000 names. No name clashed or changed, nothing private was read, and nothing panicked.

### Bugs, worst first
1. **One dead symbolic link can stop the server for every reader.**
   - Input: `www` is a link to `comic`, and the server has `--collection www`. The collection has
     `a.png`, `extras/poster.png`, and a link `poster.png` to the absolute path of
     `www/extras/poster.png`. That works. Now replace the folder `extras` with a plain file.
   - Right: the link is left out and logged, as NOTES.md says of one that leads nowhere.
   - Seen: every `OPEN` gets `ERR down`, and a restart exits 1 with `"www/poster.png": it isn't a
     folder`. A link that doubles a `/` in the collection's own path does the same, with no `www`.
2. **A split picture gets no link to its parts unless it's an `<img>`'s `src`.**
   - Input: `max-file=4096`, and `<img src="a.png" srcset="a_2x.png 2x">`, where `a.png` has 3,000
     bytes and `a_2x.png` 9,000.
   - Right: NOTES.md says that a link to a split picture's parts is added after it.
   - Seen: `<img src="a.png" srcset="a_2x.png.html 2x">` and nothing more. A sharp screen loads the
     contents page as the picture, so it shows no strip and no link, though `a.png` fits. It's the same
     for a `<picture>`'s `<source>`, an `<img>` with only a `srcset`, and `<input type=image>`.
3. **A page is cut inside a form, so its button leads nowhere.**
   - Input: `max-file=4096`, and an `archive.html` of `<!doctype html><title>A</title><body>\n` and then
     `<form action="sN.html">\n<b>Chapter N</b>\n<input type="submit" value="Read">\n</form>\n` for N
     from 0 to 199, with each `sN.html` there.
   - Right: each button opens its chapter. NOTES.md counts `action` as a link, and rule 3 keeps those.
   - Seen: `archive.2.html` ends with chapter 75's form and no button, and `archive.3.html` begins
     with the button in no form. Chapters 112 and 149 are lost likewise.
4. **A style sheet with an `integrity` hash no longer loads once it's adjusted.**
   - Input: any reader. `site.css` is `body{background:url(/bg.png)}`, and a page has
     `<link rel=stylesheet href=site.css integrity="sha256-…">` with that file's hash.
   - Right: the page still loads its styles, by rule 3.
   - Seen: the style sheet now has `url(bg.png)`, and the page has the old hash, so a browser refuses it.
5. **Links are missed after ordinary Japanese text in the older encodings.**
   - Input: `forbid=?`, with `Who?.html` and `bg.png` there. One page, in ISO-2022-JP, is
     `<meta charset="iso-2022-jp">次へ <a href="Who%3F.html">Next</a>`. Another, in Shift_JIS, is
     `<meta charset="shift_jis"><style>p:after{content:"表"}p{background:url(/bg.png)}</style>`.
   - Right: `Who_.html` and `url(bg.png)`, by rule 3, and a pick of the second page brings `bg.png`.
   - Seen: both pages are sent unchanged, so both links are broken, and the pick has just the page.
6. **An inline icon is only on the sheet that defines it.**
   - Input: `max-file=4096`, and an `icons.html` with `<svg hidden><symbol id="next">…</symbol></svg>`
     in its body, and then 100 of `<p><a href="s1.html"><svg><use href="#next"/></svg></a></p>`.
   - Right: each sheet shows the icon, by rule 3.
   - Seen: later sheets have `<use href="icons.html#next"/>`. A `<use>` can't load from another HTML
     page, so those links have nothing to see or click.
7. **An empty link under a `<base>` leads to the wrong page.**
   - Input: any reader, an `index.html`, and a `b.html` of `<base href="/"><a href="">Home</a>`.
   - Right: it opens `index.html`, as it did in the original.
   - Seen: `<base href="#"><a href="">Home</a>`, which opens `b.html`.
8. **A symbolic link that passes through something private can be delivered.**
   - Input: `--collection` is the absolute path of `www`, as in bug 1. `.git/up` is a link to
     `../a.png`, and `g` is a link to the absolute path of `www/.git/up`.
   - Right: `g` is left out. NOTES.md says so, even though it ends at a public file.
   - Seen: `g` is listed and can be read. Only the public file's bytes are sent.

### For the owner to decide
I tried each of these. Most are gaps that README.md or NOTES.md names.
- **`skip` doesn't keep out what a page loads,** though the ticket says that a skipped file isn't listed
  and uses no room. With `<img src="a.png" srcset="print/a.png 4x">`, `PICK skip=print/` still lists
  the print master. If that's larger than `room`, the page and `a.png` are passed over too.
- **New strips can break links in pages that are already saved.** With a newest-first archive of 300
  strips at `max-file=4096`, adding 30 left 123 saved pages pointing at a sheet that no longer has their
  anchor. A full update mends them, but cards from before and after the change don't fit together.
- **Strangers can fill the data folder.** Five readers with `max-file=4096`, on twenty years of 200 KB
  strips, added about 100 MB in eight seconds. An address may add 100 an hour, and they're kept for good.
- **One large new file can lock a reader out.** A 600 MB zip took such a reader past 500,000 names, and
  their `OPEN` got `ERR too_many` until it was removed. `skip` can't help, since it needs an `OPEN`.
- **A style sheet over `max-file` leaves its pages without styles.**
- **A page that can't be cut has broken links once its parts are joined.** One long script is enough.
  So is a paragraph of 1,500 Japanese characters at `max-file=4096`, since it has no spaces.
- **Later sheets lose what was open at the cut.** A table's rows run together as plain text, and a style
  sheet that's linked from the body only reaches the first sheet.
- **Some URLs aren't adjusted,** and break if their target is renamed: those in scripts, `.svg` and
  `.xhtml`, as README.md says, and also in `.shtml`, `srcdoc`, `longdesc`, `cite` and `imagesrcset`.
