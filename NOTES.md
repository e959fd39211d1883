# Notes

## Open questions
None.

## Rules that must always hold
These hold across all the runs of a playback, whatever was edited between them.
1. No packet is asked for again until the earlier request for it has had time to be answered.
2. No block is ordered erased unless everything wanted in it has arrived intact, been saved to disk,
   and not been cut from packets.bin since. None is erased unread, unless it holds part of a
   discarded observation.
3. No listening period is asked for more packets than it can carry, or with more commands than it
   allows.
4. Unless it's discarded, an observation that can be finished, with its calibration, is served
   before one that can't, and is never passed over without being judged.
5. The catalog calls an observation complete only if all of it and all of its calibration are in the
   archive. Packets that were cut from packets.bin don't count.
6. However often and however a playback is stopped, resuming it with the same mission ends with the
   same packets.bin and catalog.json, byte for byte, as one unbroken run.
7. No resume loses an archived packet, even a discarded one, stores one twice, or forgets a command
   that left. It removes no more from packets.bin than one crash could have left uncounted.
8. A resume that exits with 2 leaves the folder as it was.
9. No listening time is spent for the sake of an observation once it's discarded, beyond the
   requests that have already left.
10. A run never writes into a folder other than the one that it began in.

## Other rules
- A period's requests fill its slots in packet order.
- A request has had time to be answered when the slot of its last packet ends, rounded up to a
  second. An answer that's due at the moment of an uplink is taken in first.
- Packets that are asked for only to bridge two gaps count toward rules 1 and 3 like any others. If
  they're unwanted or already archived, they aren't stored.
- "Can be finished" means that what's missing and not in flight fits the remaining periods' total
  capacity and commands, after the finishable observations that rank higher. It allows for no
  further losses, and for no bridge across a packet that's still in flight at the last uplink.
- "Served before" means that a packet is left out only if it wouldn't fit beside what its own
  observation, and those that go before it, were given in that period.
- Observations that can't be finished go by priority too, near miss or not. Equal priorities go to
  the observation with the fewest packets left to ask for, and then to the one that's listed first.
- An observation's calibration is asked for before its own packets, unless another order leaves the
  later periods better able to finish it, or as able, and carries more of the two. A calibration
  that no observation uses, or only discarded ones, comes last of all.
- Observations and calibrations may share packets, but not names.
- A calibration with a `discard` field is refused, even if it's `false`.
- Erase orders aren't acknowledged. Each makes up for any earlier one that was lost, but if the last
  is lost, its newest blocks stay on the recorder.
- Erase orders don't count against a period's commands.
- After a signal, a failure or a crash, a playback stands at the last event that it recorded, or
  where that run began. Other events at that time may be still to come, under the next run's
  mission. It never stands earlier than it stood, even if all its later periods are removed.
- An event is recorded before it's printed. So no timeline repeats one, but a crash or a failure
  between the two leaves it out of them all.
- "Wanted" and "erasable" go by the mission file of the run at hand. So once nothing in a block is
  listed, orders stop naming it, though it still counts as having been ordered erased.
- On a resume, a discarded observation may list packets that were ordered erased unarchived, even if
  it's new or has grown.
- A mission file that's invalid by itself is refused for that, before it's compared with the past.
- With `--speed`, a run lasts until the time at which it will stand, even if nothing happens then.
  A resume is paced from the standing time, so a wait that a signal cut short starts over.
- A run that finds a file harmed exits with 1, even after a signal, and even if the file is put
  back. A renamed file counts as removed. A run that can't look packets.bin up at its end has no
  catalog.
- The folder may be named by a link, but a link in place of one of its three files isn't followed.
- Only a run that reaches its `--until` prints `paused at`.
- A journal that ends with a pause or an end, and then a torn line, allows no uncounted bytes in
  packets.bin, as if that line weren't there.
