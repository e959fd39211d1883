# Notes

## Open questions
- Do erase orders count among "the few commands allowed"? Here they don't. A period's limit is on
  its requests, and one erase order follows each period. Otherwise a busy schedule would never free
  any memory.
- Which packets are "wanted"? Here, those of every observation and calibration that the mission
  lists, even a calibration that no observation uses. The rest may be erased unread.
- Does a playback have to outlive its process? Here it doesn't, since the spacecraft is simulated
  inside it. A run that's stopped keeps what it archived, and the next run starts over.

## Rules that must always hold
1. No packet is asked for again until the earlier request for it has had time to be answered.
2. No block is ordered erased while it holds a wanted packet that hasn't arrived intact and been
   saved to disk.
3. No listening period is asked for more packets than it can carry, or with more commands than it
   allows.
4. An observation that can be finished, with its calibration, is served before one that can't.
5. The catalog calls an observation complete only if all of it and all of its calibration are in the
   archive.
