# Notes

## Open questions
- **Does a list support a compound because it has both halves?** Here it doesn't: only a whole entry counts. So `black-/bird` becomes `blackbird` if that is listed and `black-bird` isn't. Counting halves would put a doubt on most broken words, as a full dictionary has `con`, `tent` and the like.
- **Is a disagreement with the old reader a doubt?** Here it isn't. The old reader is wrong whenever the gap moves, so its differences are only listed.
- **The spec gives no sample of a notice.** The layout that README.md describes is our own choice, and no real notice has been tried.

## Rules that must always hold
1. No word crosses from one language into the other. Where the page leaves that open, there is a doubt.
2. Paired paragraphs keep their order, and no word is lost or repeated.
3. A hyphen is removed only when the word lists support that reading alone.
4. A notice that is accepted without doubts typesets back to the same bytes.
