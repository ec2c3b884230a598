# Notes

## Rules that always hold
The exceptions that are named here are known limits, which README.md describes.
1. Two different files never get names that my device treats as equal.
2. A name that I was given never changes, whatever is added to the collection, and whenever the
   server or my connection stops.
3. Every link in a page or a style sheet that worked in the original leads to the same content in my
   download. A link to an anchor opens the sheet with what it marks, if the two can share one.
   The exceptions are the links that aren't adjusted or that open the wrong thing, the pictures and
   styles that go missing, and links in saved pages to anchors that have since moved.
4. I can reach every picture that a page showed, even one that's split. The exceptions are a split
   poster or background, and the other pictures that go missing.
5. Everything that I'm sent fits my device: its characters, its name and path lengths, and its file
   size.
6. Unless I pick part of it, I get the whole collection, but for what's private. The parts of a
   split file join into the original, and a download that I resume never mixes two versions of a
   file. The exceptions are a reader who would have too many names, and a file that's written
   through a memory map.
7. Nobody can read anything outside the collection, or use my mapping without my token.
8. Nobody can read a private file, by any path, and no pick reveals anything private. No name from
   inside a private folder is listed, whenever the collection changes. The exception is a public
   file that a private symbolic link leads to, which is still delivered.
9. A pick never uses more than my room, and each page in it has all that it needs, even what I
   skipped. The exception is what's loaded by a URL that isn't adjusted.
10. A file's path and bytes never depend on what I pick or skip, so my picks fit together while the
    collection stays the same.
11. No dead symbolic link keeps me from the rest of the collection, however it's written.

## Names
- A reader's limits never change. A different device is a new reader.
- A character that can't be used loses its accent if that's enough, and otherwise becomes `_`, or
  `-` if that's forbidden, or else `x`. A name that's taken gets a number, as in `a_2.png`. A long
  name is cut short, and keeps its extension.
- Among files that arrive in a folder together, one whose name already fits keeps it ahead of a
  substitute, a numbered name or a contents page.
- On every device, names avoid invisible characters and all of Windows's reserved names, and two
  encodings of one accent count as equal.
- A name has at most 255 bytes. A path has at most 4,095, and at most an eighth of `max-file`, so
  that a link to it fits in a page.
- A folder's name takes at most half of the path that's left, to leave room for later files. If
  fewer than 25 bytes are left, its files go in the folder above.
- A name that's no longer listed is kept for its file's return, whether that file was removed,
  became private, was split or was once delivered through a symbolic link to its folder.

## Links
- A page is a file that ends in `.html` or `.htm`, and a style sheet in `.css`, in any letter case.
- Links are found in `href`, `xlink:href`, `src`, `srcset`, `poster`, `background`, `action`,
  `formaction`, a `<link>`'s `imagesrcset`, an object's `data` and a refresh, and in `url()`,
  `@import` and `image-set()` in a page's own styles or a style sheet. They're rewritten as relative
  URLs.
- A link to a folder leads to its `index.html` or `index.htm`, or else to the folder on the device.
  If the link loads the folder, a pick needs just that index page.
- A link to `#`, or to an anchor that its own page lacks, such as `#top`, stays on its sheet.
- A link to something private counts as broken, and so stays as it's written.
- A page or a style sheet that's valid UTF-8 is read as that. Any other is read in the encoding that
  its own `<meta>` or `@charset` declares, or else as Windows-1252. Each keeps its encoding, except
  that a page in UTF-16 is delivered in UTF-8.

## Split pictures
- One that leaves a `srcset` takes its comma too. A `srcset` that's left empty is quoted.
- An element gets one link for each split picture, however many of its URLs lead there, in the order
  that it names them. A `<picture>` that's never closed ends with its first image.

## Sheets
- Each sheet repeats its page's head, if that takes at most a quarter of `max-file`. Otherwise a
  browser has to guess an older encoding. A head ends at the first `<body>`, or else at `</head>`,
  or else where the content begins.
- A sheet ends every element that it has opened, before its link to the next. The rest of a hidden
  or folded section shows on the next sheet.
- Every row and cell that begins on a sheet is in a table there, and keeps its id. So the sheet
  opens its table again, and any table inside that which was open at the cut, without their
  attributes. A row that's cut goes on in the first column.
- Each sheet with a picture gets a copy of that picture's image map, unless it has the map itself.
  That's the page's first map with that name or id. One that's never closed ends at its last
  `<area>`.
- An anchor may mark an `<img>`, an `<input type=image>`, an `<svg>`, an `<object>`, an `<embed>` or
  a `<video>`, or text that's more than white space, which includes `&nbsp;`. It never marks a
  script, a style, a title, or what's in a `<template>`, an `<iframe>` or a `<noframes>`.
- Of a long run of anchors, as many as fit go on the sheet with what they mark, and a `<picture>`'s
  sources likewise stay with its image. If anchors inside links or drawings tie more together than a
  sheet holds, it's one of those that's parted.
- A page isn't cut inside a tag, a link, a script, a menu, an image map or the like. An oversized
  page is split into parts instead if one of those is too large for a sheet, if a picture and its
  map can't share one, or if its `<base>` is on another site, where a link to the next sheet would
  lead. The parts are of the original, and the contents page also has the page's links.

## The collection
- Empty folders are delivered. A symbolic link to a file is delivered as a copy, and if that's a
  page or a style sheet, its URLs are read from the link's place, as on a web site.
- A hard link is judged by its own name, like a copy. Letter case counts, so `.GIT` isn't private.
- A symbolic link is private if anything on its way is, even if it ends at a public file. The
  exception is an absolute target that reaches the collection by another link.
- What the server may not read is left out and logged, and so is a symbolic link that leads out of
  the collection (even if it comes back in), nowhere or in a circle. The log names the link.
- If a file or a folder is replaced during an `OPEN`, that still succeeds, and may list all, some or
  none of what was there.
- A file is a new version whenever the disk says that it was changed, even if its size and its time
  of modification are as they were. So a `chmod` also makes an open download answer `ERR changed`.

## Picks
- Paths are matched and ordered by their bytes on the disk, so a name needn't be UTF-8, and a prefix
  may end inside a character. A `+` is itself. An empty prefix matches every file.
- A prefix isn't a URL, so one with a leading `/`, a `//`, a `./` or a `../` matches no file.
- `from` is a file's original path just as `NEXT` gives it, with no symbolic link to a folder in it.
- A `rel`'s words are in any letter case. An `<image>` or a `<use>` counts even outside an `<svg>`.
- A file that a wanted page needs has no turn, even if that page is passed over or is before `from`.
- A `path` or a `skip` only has to match a file in the collection, whatever the other options do
  with that file.
- An empty folder is in no pick, and an empty file takes no blocks.

## Quotas and requests
- One address may add 100 readers an hour, and have a million names in its open downloads.
- A connection is closed after a minute of silence.
- A request has at most 8,192 bytes. A `PICK` may have 32,768, so that any `NEXT` can be sent back.
- A size, an offset or a `room` of 2^63 or more is malformed.
