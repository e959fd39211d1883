# Notes

## Rules that must always hold
1. No packet is asked for again until the earlier request for it has had time to be answered.
2. No block is ordered erased unless something in it, and everything wanted in it, has arrived
   intact and been saved to disk.
3. No listening period is asked for more packets than it can carry, or with more commands than it
   allows.
4. An observation that can be finished, with its calibration, is served before one that can't, and
   is never passed over without being judged.
5. The catalog calls an observation complete only if all of it and all of its calibration are in the
   archive.

## Other rules
- A period's requests leave exactly one round trip before it starts, and fill its slots in packet
  order. The light time is constant.
- A request has had time to be answered when the slot of its last packet ends, rounded up to a
  second. An answer that's due at the moment of an uplink is taken in first.
- Packets that are asked for only to bridge two gaps count toward rules 1 and 3 like any others. If
  they're unwanted or already archived, they aren't stored.
- "Can be finished" means that what's missing and not in flight fits the remaining periods' total
  capacity and commands, after the finishable observations that rank higher. It allows for no
  further losses, and for no bridge across a packet that's still in flight at the last uplink.
- Observations that can't be finished go by priority, near miss or not.
- "Served before" means that a packet is left out only if it wouldn't fit beside what its own
  observation, and those that go before it, were given in that period.
- Equal priorities go to the observation with the fewest packets left to ask for, and then to the
  one that's listed first.
- An observation's calibration is asked for before its own packets, unless another order leaves the
  later periods better able to finish it, or as able, and carries more of the two. A calibration
  that no observation uses comes last of all.
- Observations and calibrations may share packets, but not names.
- A packet is "wanted" if it's part of any listed observation or calibration, used or not.
- A block is erasable exactly when it holds a wanted packet, and all of its wanted packets are
  archived. One with nothing wanted is kept, even if it was requested to bridge two gaps.
- Each erase order names every erasable block, so it makes up for a lost one, and there's no order
  while none is erasable. Orders aren't acknowledged, so if the last one is lost, its newest blocks
  stay on the recorder.
- Erase orders don't count against a period's commands.
