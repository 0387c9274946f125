# Notes

## Open questions
- **Which language is the library in?** SPEC.md doesn't say. The command edits Python, and writes Sphinx's directives into docstrings and `#:` comments.
- **What is a backport, when releases have no dates?** A branch is the releases that share their first two numbers. An item that arrives partway through a branch counts as backported if a newer branch exists. So one that is in 1.4.7 and 1.5, but not in 1.4, was "added in 1.5, backported to 1.4.7", even if 1.4.7 came out first. The releases named are right either way.
- **Does a release "lack" an item that it has under an older name?** Taken as no, if the move is declared. A second note gives the older name and the release that changed it, even on a member that is as old as its class.

## Rules that must always hold
1. A note never sends me to a release that lacks the item.
2. A backport is named apart from the main introduction, and never passed off as it.
3. A member or a parameter has no added-in note only if it's in every release that its class or function is in.
4. Versions compare as numbers: 1.10 is after 1.9.
5. My explanations are never lost, and my code does what it did.
6. Running the command again changes nothing.
7. A preview or a refused input changes no file, and a crash never leaves half a file.
