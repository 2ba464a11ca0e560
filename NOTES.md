# Notes

## Open questions
- **May an egg wait?** The spec says that every egg must be cracked or hatched, and also that thunder
  is hoarded. So an egg may wait on the shelf for any number of years, and has no other way to leave
  it. The chronicle ends by counting the eggs that are still waiting.
- **Are pictures or sound wanted?** The spec gives formats for them, but asks for a plain text
  chronicle. The program makes only text.

## Rules that must always hold
1. Every storm comes from an egg that a hen laid, and is the weather that she lays.
2. No egg is used twice, and none goes missing.
3. A chick's traits come from its own mother and father.
4. Harvests follow from the weather released, famines from harvests, and overthrows from famines.
5. Each new breed gets one boxed notice, and only a real storm disproves it.
6. The same seed gives the same history, whatever the hens are called.
7. The chronicle covers three centuries, and is short enough to read aloud.
