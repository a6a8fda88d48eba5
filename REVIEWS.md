# Reviews
## 2027-01-08, of 5730965 (after waivers)
**No bug found.**

### What I tried
All of it ran in built programs that call the package, and none of those is committed.

- About a million lookups in 72,000 random items, against a separate model in Python that was written
  for this review. They had many ties, repeated offers, unsorted, repeated and rising breaks, waivers a
  cent either side of an order's value, stocks and packs, numbers at the edges of 8, 16, 32 and 63 bits,
  0 to 257 offers, negative deadlines, and refused items among good ones. Every answer matched, singly,
  in a list, and after saving to a file and loading.
- The same without AVX-512 and in a development build, and a third of it on one core. The answers and
  the saved bytes were the same.
- Catalogs saved by the package's own earlier commits, in versions 1, 2 and 3. They load with the right
  answers, and today's package saves the version 2 and 3 ones byte for byte alike. The package from
  before waivers gives the right answers from a catalog that has them, and the one from before stocks
  refuses it as another version.
- A block cut at every length, doubled, or followed by a newline, and a million copies with up to four
  bytes overwritten. Each damaged one was refused. With their checksums mended, none caused a panic.
- 200 `lookup_all` calls on one catalog from all cores at once, an empty list, and unknown items.
- One item of 200,000 ordinary offers with 365 lead times. It builds in under half a second, with or
  without waivers, stocks and packs.
- README.md's example, in a new project after `stet add`, and the demo.

### Gaps for the owner to decide
README.md names each of these, so I don't count them as bugs.

1. **A negative waiver can silently become no waiver.** Take an offer at 100 with a fee of 700, and
   `fee_waived_from: Cents.of(n)`, which is the check that README.md suggests for outside numbers. With
   n = -5000 the item is accepted, and 60 are quoted at 6,700, fee included. A caller who doesn't handle
   the none gets no sign that the supplier's figure was bad.
2. **One huge item builds slowly, and a single waiver can bring that on.** One offer with 100,000
   falling breaks builds in 13 ms, and in 14 s once its fee is waived from 5,000. 40,000 offers at one
   price, each with a larger stock or a lower waiver than the last, take 8 to 10 s. 2,000 `sawtooth`
   offers make a block of 510 MB. It only matters if strangers send the offers, and the ticket on stocks
   chose to set no limit.
3. **A quantity of 0 panics in the caller**, so an empty line in a bill of materials ends a program that
   doesn't check it with `Quantity.of`.
4. **A block that's edited and given a new checksum can load and give other answers**, with no warning.
   Three in four of the mended blocks above loaded. The ticket on stocks chose to have no signature.
