# Notes

## Rules that always hold
1. Two different files never get names that my device treats as equal.
2. A name that I was given never changes, whatever is added to the collection, and whenever the
   server or my connection stops.
3. Every link in a page or a style sheet that worked in the original leads to the same content in my
   download. A link to an anchor opens the sheet with what it marks, if the two can share one.
   I can reach every picture that a page showed, even one that's split.
4. Everything that I'm sent fits my device: its characters, its name and path lengths, and its file
   size.
5. Unless I pick part of it, I get the whole collection, but for what's private. The parts of a split
   file join into the original, and a download that I resume never mixes two versions of a file.
6. Nobody can read anything outside the collection, or use my mapping without my token.
7. Nobody can read a private file, by any path, and no pick reveals anything private. No name from
   inside a private folder is listed, whenever the collection changes.
8. A pick never uses more than my room, and each page in it has all that it needs.
9. A file's path and bytes never depend on what I pick or skip, so my picks fit together.
10. No dead symbolic link keeps me from the rest of the collection, however it's written.

## Names
- A reader's limits never change. A different device is a new reader.
- A character that can't be used loses its accent if that's enough, and otherwise becomes `_`, or `-`
  if that's forbidden, or else `x`. A name that's taken gets a number, as in `a_2.png`. A long name
  is cut short, and keeps its extension.
- Among files that arrive in a folder together, one whose name already fits keeps it ahead of a
  substitute, a numbered name or a contents page.
- On every device, names avoid control and invisible characters, `\`, a leading space, a trailing dot
  or space, and Windows's reserved names. Two encodings of one accent count as equal. With
  `ignore-case`, names also avoid `~`, which could equal another file's short DOS name.
- A name has at most 255 bytes. A path has at most 4,095, and at most an eighth of `max-file`, so
  that a link to it fits in a page.
- A folder's name takes at most half of the path that's left, to leave room for later files. If
  fewer than 25 bytes are left, its files go in the folder above.
- A removed file leaves the listing, and its name is kept for its return. So does a file that's
  private, or that was once delivered through a symbolic link to its folder.

## Links
- Links are found in `href`, `xlink:href`, `src`, `srcset`, `poster`, `background`, `action`,
  `formaction`, a `<link>`'s `imagesrcset`, an object's `data` and a refresh, and in `url()`, `@import`
  and `image-set()` in a page's own styles or a style sheet. They're rewritten as relative URLs, and
  `<base>` is cleared.
- A page is a file that ends in `.html` or `.htm`, and a style sheet in `.css`, in any letter case.
- A link to a folder leads to its `index.html` or `index.htm`, or else to the folder on the device.
- A link to `#`, or to an anchor that its own page lacks, such as `#top`, stays on its sheet.
- A page that's valid UTF-8 is read as that. Any other is read in the encoding that its `<meta>`
  declares, or else as Windows-1252, and keeps its encoding. A page in UTF-16 is delivered in UTF-8.
- A style sheet is read likewise, by its `@charset`, and not by the encoding of a page that uses it.
  One in UTF-16 stays in UTF-16.
- A style sheet that's split keeps its own name in reserve, for when it fits again.
- A split picture that leaves a `srcset` takes its comma too. A `srcset` that's left empty is quoted.
- An element gets one link for each split picture, however many of its URLs lead there, in the order
  that it names them. A `<picture>` that's never closed ends with its first image.
- A `<picture>`'s sources stay on the sheet with its image, if they can share one.
- Each sheet repeats its page's head, if that takes at most a quarter of `max-file`. Otherwise a
  browser has to guess an older encoding. A head ends at the first `<body>`, or else at `</head>`, or
  else where the content begins.
- A sheet ends every element that it has opened, before its link to the next. The rest of a hidden
  or folded section shows on the next sheet.
- Every row and cell that begins on a sheet is in a table there, and keeps its id. So the sheet opens
  its table again, and any table inside that which was open at the cut, without their attributes. No
  other element is opened again. A row that's cut goes on in the first column.
- A page isn't cut inside a tag, a link, a script, a menu, an image map or the like. If one of those
  is too large for a sheet, or a picture and its map can't share one, the original page is split into
  parts, and its contents page has its links too. A sheet's room is what's left after its head, the
  tags that it adds and 809 bytes for its link to the next.
- An anchor may mark an `<img>`, an `<input type=image>`, an `<svg>`, an `<object>`, an `<embed>` or a
  `<video>`, or text that's more than white space, which includes `&nbsp;`. It never marks a script, a
  style, a title, or what's in a `<template>`, an `<iframe>` or a `<noframes>`.
- Of a long run of anchors, as many as fit go on the sheet with what they mark. If anchors inside links
  or drawings tie more together than a sheet holds, it's one of those that's parted.
- Each sheet with a picture gets a copy of that picture's image map, unless it has the map itself.
  That's the page's first map with that name or id. One that's never closed ends at its last `<area>`.
- An oversized page whose `<base>` is on another site is split into parts as well, since a link to
  its next sheet would lead to that site.

## The collection
- Empty folders are delivered. A symbolic link to a file is delivered as a copy, and if that's a
  page or a style sheet, its URLs are read from the link's place, as on a web site.
- A hard link is judged by its own name, like a copy. Letter case counts, so `.GIT` isn't private.
- A symbolic link is private if anything on its way is, even if it ends at a public file. A URL to
  something private stays as it's written, like any broken link.
- What the server may not read is left out and logged, and so is a symbolic link that leads out of
  the collection (even if it comes back in), nowhere or in a circle. The log names the link.
- If a file or a folder is replaced during an `OPEN`, that still succeeds, and may list all, some or
  none of what was there.
- A file is a new version whenever the disk says that it was changed, even if its size and its time
  of modification are as they were. So a `chmod` also makes an open download answer `ERR changed`.
- The server won't start if its data folder is inside the collection.

## Picks
- Paths are matched and ordered by their bytes on the disk, so a name needn't be UTF-8, and a prefix
  may end inside a character. A `+` is itself. An empty prefix matches every file.
- A prefix isn't a URL, so one with a leading `/`, a `//`, a `./` or a `../` matches no file.
- `from` is a file's original path just as `NEXT` gives it, with no symbolic link to a folder in it.
- A link that loads a folder needs its index page, and needs nothing if there isn't one.
- A `rel`'s words are in any letter case. An `<image>` or a `<use>` counts even outside an `<svg>`.
- A file that a wanted page needs has no turn, even if that page is passed over or is before `from`.
- A skipped file never has a turn. It's only listed if a page or a style sheet in the pick needs it,
  and then it brings its own needs, and counts toward the room of the turn that brought it.
- A `path` or a `skip` only has to match a file in the collection, whatever the other options do with
  that file.
- An empty folder is in no pick, and an empty file takes no blocks.
- A `room` of 2^63 or more is malformed, like any other size.

## Quotas
- One address may add 100 readers an hour, and have a million names in its open downloads.
- A connection is closed after a minute of silence.
- A request has at most 8,192 bytes. A `PICK` may have 32,768, so that any `NEXT` can be sent back.
