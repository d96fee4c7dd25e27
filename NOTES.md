# Notes

## Open questions
- **May volunteers see the tree?** Here they may not. A volunteer could upload a guess as a
  "release" and learn from the distances whether an uncleared file has that line or name.
- **Which way does the tree run?** The least total change gives links but no direction, and dates
  can't be trusted. The root is the smallest release, or the smallest folder if there's no release,
  since projects tend to grow. Executors can name another root, which changes no link.
- **May executors clear only files that have unreleased work?** Here they may clear any file of a
  folder, since unreleased work may not make sense without the files around it.

## Rules that must always hold
1. Volunteers see no name or content from a file that the executors haven't cleared.
2. Only executors decide what is cleared, and only people whom they invited get in.
3. A line is called unreleased only if no uploaded release contains it, and no unreleased line is
   passed over.
4. Identical folders occupy one place in the tree, and the upload order makes no difference to it.
5. The tree links every copy, and no other tree has less total change.
6. An accepted upload is kept whole and unchanged until an executor removes it.
