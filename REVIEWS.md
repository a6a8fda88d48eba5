# Reviews
## 2027-01-08, of 5730965 (after waivers)
**No bug found.**

### What I tried
All of it ran in built programs that call the package, and none of those is committed.

- About a million lookups in 72,000 random items, against a separate model in Python that was written
  for this review. They had many ties, repeated offers, unsorted, repeated and rising breaks, waivers a
  cent either side of an order's value, stocks and packs, numbers at the edges of 8, 16, 32 and 63 bits,
  0 to 257 offers, negative deadlines, and refused items among good ones. Every answer matched, singly,
  in a list, and after saving to a file and loading.
- The same without AVX-512 and in a development build, and a third of it on one core. The answers and
  the saved bytes were the same.
- Catalogs saved by the package's own earlier commits, in versions 1, 2 and 3. They load with the right
  answers, and today's package saves the version 2 and 3 ones byte for byte alike. The package from
  before waivers gives the right answers from a catalog that has them, and the one from before stocks
  refuses it as another version.
- A block cut at every length, doubled, or followed by a newline, and a million copies with up to four
  bytes overwritten. Each damaged one was refused. With their checksums mended, none caused a panic.
- 200 `lookup_all` calls on one catalog from all cores at once, an empty list, and unknown items.
- One item of 200,000 ordinary offers with 365 lead times. It builds in under half a second, with or
  without waivers, stocks and packs.
- README.md's example, in a new project after `stet add`, and the demo.

### Gaps for the owner to decide
README.md names each of these, so I don't count them as bugs.

1. **A negative waiver can silently become no waiver.** Take an offer at 100 with a fee of 700, and
   `fee_waived_from: Cents.of(n)`, which is the check that README.md suggests for outside numbers. With
   n = -5000 the item is accepted, and 60 are quoted at 6,700, fee included. A caller who doesn't handle
   the none gets no sign that the supplier's figure was bad.
2. **One huge item builds slowly, and a single waiver can bring that on.** One offer with 100,000
   falling breaks builds in 13 ms, and in 14 s once its fee is waived from 5,000. 40,000 offers at one
   price, each with a larger stock or a lower waiver than the last, take 8 to 10 s. 2,000 `sawtooth`
   offers make a block of 510 MB. It only matters if strangers send the offers, and the ticket on stocks
   chose to set no limit.
3. **A quantity of 0 panics in the caller**, so an empty line in a bill of materials ends a program that
   doesn't check it with `Quantity.of`.
4. **A block that's edited and given a new checksum can load and give other answers**, with no warning.
   Three in four of the mended blocks above loaded. The ticket on stocks chose to have no signature.

## 2027-01-08, second review, of 5b541f3 (the same code)
**No bug found.** This one looked where the review above didn't.

### What I tried
None of the calling programs is committed. Where answers were compared, it was with tests/plain.stet,
unless it's said otherwise.

- Blocks of 5.1 GB, so past 32-bit offsets, in versions 2 and 3, with huge items among small ones. They
  were saved to a file and loaded, and answered rightly before and after. So did 100 million items,
  nearly all of them empty, and 100,000 one-item catalogs fit in 300 MB together.
- Building, loading and `lookup_all` under limits on time and memory, which stopped 160 of 450 calls
  partway. The other calls, and the catalog that they shared, stayed right. A canceled task still builds
  the same bytes and gets whole answers.
- 1.2 million queries checked against each other, with no model: offers doubled, shuffled or scaled in
  price, a sold-out or late offer added to change the kind of record, one more unit or day, and asking
  again for just the order that was quoted. A winner that was planted right at its waiver always won.
- -1 and 0 in every field of an offer. Each that's out of range panics on the caller's line. Offers read
  from JSON are refused with the field's name, a negative waiver too, so gap 1 above didn't arise there.
- The package's 105 tests as Wasm and as JavaScript, and `stet release` of README.md's example.
- The ticket's promises of speed, with the benchmark from before stocks, before waivers and today. Items
  without waivers keep their size and lookup time, and a lookup with waivers is as fast as one with stocks.
- Sizes and times for about 25 shapes of item, at small and large quantities. That showed the gaps below.

I didn't run it on an ARM processor.

### Gaps for the owner to decide
Every answer in these was right. The four gaps above still stand.

5. **The order in which offers are listed can make an item 50 times as large.** Take 60 offers that each
   take 3 days, with a stock of 3 million and the same prices: 100, and seven breaks down to 65. Their
   fees are 100, 200 and so on to 6,000, so one offer beats all the rest everywhere. With the lowest fee
   first, the item takes 101 bytes, and a lookup among 200,000 of them about 0.3 µs. With the highest
   first it takes 5,178 bytes and about 2.5 µs, only two to four times as fast as pricing every offer.
   README.md says that most beaten lots are dropped, which isn't so here. It needs suppliers who share a
   price list. With random stocks and five pack sizes too, it's 280 bytes by rising fee, 465 unsorted and
   983 by falling fee.
6. **Gap 2 needs no hostile offers, only long price tables.** 60 offers with 5,000 falling breaks each
   build in 6 ms, in 9 s once they have stocks, and in 20 s with packs too. So limiting how many offers
   an item may have, as README.md advises, isn't enough without limiting their breaks. 30 offers with
   1,000 breaks each take under 0.2 s.
