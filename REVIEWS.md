# Reviews

## 2027-01-08, at dc37638

Two bugs. Each needs a file in the folder to be harmed from outside. I found none without that.

### 1. A resume accepts a badly damaged journal, and silently deletes archived packets

    tmp/main examples/pluto.json tmp/a           # archives 1,954 packets
    sed -i '2,$s/time/tame/' tmp/a/journal       # one wrong byte in 34 of its 35 lines
    tmp/main examples/pluto.json tmp/a --resume --until 1h

**Right:** exit 2, with the folder left as it was. README.md says that a damaged journal is refused,
and rule 7 that no resume loses an archived packet or forgets a command. NOTES.md excuses damage at
the journal's end, but this starts in its second line, and no crash could have left it.

**What it did:** exit 0, no warning, `6 unretrieved`, and packets.bin cut from 515,856 bytes to 0.

Without `--until`, it flies the forgotten periods again. That hides the loss, unless the mission was
edited. Each of these starts from a fresh full run, and exits 0 with no warning:
- Damage the journal as above, discard plasma-survey, and resume. Its 206 archived packets are gone
  from packets.bin, against rules 7 and 10.
- Overwrite the journal with zeros from byte 4,096 on, or cut it off there, as a broken copy might.
  Then discard plasma-survey, and resume. 147 of its 206 packets are gone.
- Damage the journal as above, add `{"name": "late", "first": 1900, "last": 1919, "priority": 99}`,
  and resume. It's `complete`, though those packets were ordered erased unread. With the journal
  whole, that resume is refused.

### 2. If packets.bin is cut short during a run, lost data is called complete, and erased

    tmp/main examples/pluto.json tmp/b --timeline --speed 36000 &
    sleep 2; truncate -s 0 tmp/b/packets.bin; wait

**Right:** stop with exit 1 and order no more erasures, as it does when packets.bin is removed, or
another file is renamed over it. Rules 2 and 5 allow an erasure or a `complete` only for packets
that are in the archive.

**What it did:** it went on adding to the emptied file, and exited 0 with no warning. It called
closest-mosaic `complete 500/500`, with 3 of its packets in packets.bin, and none of its
calibration's. After the cut, it newly ordered the erasure of blocks 0, 1, 8, 11 and 12, which held
the only copies of lost packets. A later resume does notice, and is refused.

### For the owner to decide

These follow from what's documented. I saw each, and each could hurt a user.
- **Should an observation that's left out by mistake lose its shared blocks?** Without
  closest-mosaic in Pluto's file, 244 of its 500 packets are ordered erased unread. And discarding
  one packet erases the 99 unlisted ones in its block of 100, with nothing read.
- **Should a discard be confirmed, or wait?** With plasma-survey marked by mistake, 1,484 of its
  1,600 packets are beyond recall once the first period ends.
- **Should the catalog say what's been freed?** A discard after the last period prints `discarded`,
  but frees nothing unless a period is added.
- **Should few commands still cost a completion?** The first two examples under README.md's Limits
  go as written. In the first, both periods are spent and nothing is completed. You've accepted
  this before.

### What I tried that held

- 12,000 small random missions, with shared packets, ties, discards, no light time and answers in
  the same second. A third were paused six times, and matched an unbroken run byte for byte. A third
  were edited between runs, and held against a model of my own for rules 1 to 5, the erase orders,
  the ends of requests and the catalog. The rest tried the promise to finish the top priority on a
  perfect link, where it applied.
- Odd values of `discard`, repeated and misspelled fields, Unicode names, empty lists, and extreme
  seeds, chances, times, sizes and priorities.
- Four signals, a second run in the folder, links, a mission from a pipe, files replaced in use,
  packets.bin cut or doubled between runs, and a journal that's empty, doubled or has one bad line.
- 2.4 GB in one answer, 8 million packets with half lost, 70,000 periods, and some 170 missions of
  a million packets. None took a minute. With three running at once, README.md's times were
  hopeful for 20,000 observations with unlisted packets between them: up to 9 seconds of computing
  in 8 periods, and 17 in 200. With 2,000 commands in each of 200 periods, the disk brings it to 45.
