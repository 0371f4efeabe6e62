# Notes

## Open questions
- **Is 16 years enough?** SPEC.md asks for one history word for each cell, and a 64-bit word holds 16
  half-bytes. A longer study is refused, and the analyst picks up to 16 years of it.
- **Do returns outside every field matter?** "Places" is taken to mean parts of fields, since those
  are what's insured. A boundary around the whole map finds the rest.
- **Is a cloudy cell one of the cells that have to agree?** It's taken to be, and it never agrees
  with a crop. That's the safer reading, but it leaves some cloudy fields without a sequence.
- **What are the files' formats?** SPEC.md gives none, so README.md defines them.

## Rules that must always hold
1. A cell's history holds exactly the translated code for each year, as a plain version would give.
2. A code that its year's legend doesn't list is never guessed at. The run stops and says where it is.
3. A cloudy or missing year never counts as evidence that a crop was repeated.
4. Every crop that was seen to return too soon in a field is reported, and no other.
5. A field gets one sequence only when the required share of its cells agree.
6. Clouds alone never make a field look divided.
7. A field is judged on the cells inside its boundary, and on no others.
