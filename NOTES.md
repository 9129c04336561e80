# Notes

## Open questions about the spec
- **How small a piece is a leak?** The spec doesn't say, and any log holds any one or two characters
  by chance. A piece is reported once chance is an unlikely reason for it, and a test can change
  that length for each marker.
- **Which wins when an allowed fragment stands beside text that happens to continue the marker?**
  The promise not to flag it wins, until the extra characters are too many to be chance.

## Rules that must always hold
1. If my whole secret reached a destination, under any supported encodings up to the depth that I
   chose, I'm told so, whatever was written around it.
2. How the output was cut into writes never changes what's found.
3. A fragment that I allowed is never flagged.
4. Every finding points at exactly the bytes that hold the secret, in the output as I handed it in.
5. A finding never says that more showed than did, and one leak is one finding.
6. The same random numbers give me the same values, and no two markers have the same value.
