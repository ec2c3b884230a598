# Notes

## Open questions
- **What should a link to a split file open?** No one file on the device can hold that content. The
  link opens a generated contents page that lists the parts in order, and the parts join into the
  exact original.
- **Who may download?** The spec has no accounts, so anyone who can connect may become a reader. A
  reader's mapping is reached only by its token, and is kept for good.
- **Which links "worked in the original"?** Those that would work if the collection were the root of
  a web site on a host that minds letter case. Every other link is left as it was written.

## Rules that always hold
1. Two different files never get names that my device treats as equal.
2. A name that I was given never changes, whatever is added to the collection, and whenever the
   server or my connection stops.
3. Every index link that worked in the original leads to the same content in my download.
4. Everything that I'm sent fits my device: its characters, its name and path lengths, and its file
   size.
5. I get the whole collection. The parts of a split file join into the original, and a download that
   I resume never mixes two versions of a file.
6. Nobody can read anything outside the collection, or use my mapping without my token.
