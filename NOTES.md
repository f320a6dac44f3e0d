# Notes

## Open questions
- **What counts as a mention?** The spec doesn't say. Here it's a name without its extension,
  standing apart from other letters and digits, in any other file of the tree. That catches
  `import usr_cfg`, and also the word "cfg" in prose. A needless link seemed better than a broken
  build.
- **How does the program know which files she uses most?** The spec gives her no list for that.
  Access times won't do, since looking for mentions reads every file. So she may give a list of
  counts, and otherwise the file that was changed last goes first.
- **Two mentioned names that sound alike both have to stay,** so those two entries still sound
  alike. Each gets a link that sounds like nothing else.

## Rules that must always hold
1. When I say a new name, nothing else in its folder sounds the same.
2. When I say a new name, it's never one of my command words.
3. A name that another file mentions keeps working, and leads to the same thing.
4. Running it again on the finished tree changes nothing.
5. No file of mine is ever lost, replaced or edited, even if the run is cut short.
6. A dry run changes nothing, and shows just what a real run would do.
