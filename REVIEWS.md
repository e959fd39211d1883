# Reviews

The bugs below have since been fixed, and the owner has settled the questions.

## 2027-01-08, at dc37638

Two bugs. Each needs a file in the folder to be harmed from outside. I found none without that.

### 1. A resume accepts a badly damaged journal, and silently deletes archived packets

    tmp/main examples/pluto.json tmp/a           # archives 1,954 packets
    sed -i '2,$s/time/tame/' tmp/a/journal       # one wrong byte in 34 of its 35 lines
    tmp/main examples/pluto.json tmp/a --resume --until 1h

**Right:** exit 2, with the folder left as it was. README.md says that a damaged journal is refused,
and rule 7 that no resume loses an archived packet or forgets a command. NOTES.md excuses damage at
the journal's end, but this starts in its second line, and no crash could have left it.

**What it did:** exit 0, no warning, `6 unretrieved`, and packets.bin cut from 515,856 bytes to 0.

Without `--until`, it flies the forgotten periods again. That hides the loss, unless the mission was
edited. Each of these starts from a fresh full run, and exits 0 with no warning:
- Damage the journal as above, discard plasma-survey, and resume. Its 206 archived packets are gone
  from packets.bin, against rules 7 and 10.
- Overwrite the journal with zeros from byte 4,096 on, or cut it off there, as a broken copy might.
  Then discard plasma-survey, and resume. 147 of its 206 packets are gone.
- Damage the journal as above, add `{"name": "late", "first": 1900, "last": 1919, "priority": 99}`,
  and resume. It's `complete`, though those packets were ordered erased unread. With the journal
  whole, that resume is refused.

### 2. If packets.bin is cut short during a run, lost data is called complete, and erased

    tmp/main examples/pluto.json tmp/b --timeline --speed 36000 &
    sleep 2; truncate -s 0 tmp/b/packets.bin; wait

**Right:** stop with exit 1 and order no more erasures, as it does when packets.bin is removed, or
another file is renamed over it. Rules 2 and 5 allow an erasure or a `complete` only for packets
that are in the archive.

**What it did:** it went on adding to the emptied file, and exited 0 with no warning. It called
closest-mosaic `complete 500/500`, with 3 of its packets in packets.bin, and none of its
calibration's. After the cut, it newly ordered the erasure of blocks 0, 1, 8, 11 and 12, which held
the only copies of lost packets. A later resume does notice, and is refused.

### For the owner to decide

These follow from what's documented. I saw each, and each could hurt a user.
- **Should an observation that's left out by mistake lose its shared blocks?** Without
  closest-mosaic in Pluto's file, 244 of its 500 packets are ordered erased unread. And discarding
  one packet erases the 99 unlisted ones in its block of 100, with nothing read.
- **Should a discard be confirmed, or wait?** With plasma-survey marked by mistake, 1,484 of its
  1,600 packets are beyond recall once the first period ends.
- **Should the catalog say what's been freed?** A discard after the last period prints `discarded`,
  but frees nothing unless a period is added.
- **Should few commands still cost a completion?** The first two examples under README.md's Limits
  go as written. In the first, both periods are spent and nothing is completed. You've accepted
  this before.

### What I tried that held

- 12,000 small random missions, with shared packets, ties, discards, no light time and answers in
  the same second. A third were paused six times, and matched an unbroken run byte for byte. A third
  were edited between runs, and held against a model of my own for rules 1 to 5, the erase orders,
  the ends of requests and the catalog. The rest tried the promise to finish the top priority on a
  perfect link, where it applied.
- Odd values of `discard`, repeated and misspelled fields, Unicode names, empty lists, and extreme
  seeds, chances, times, sizes and priorities.
- Four signals, a second run in the folder, links, a mission from a pipe, files replaced in use,
  packets.bin cut or doubled between runs, and a journal that's empty, doubled or has one bad line.
- 2.4 GB in one answer, 8 million packets with half lost, 70,000 periods, and some 170 missions of
  a million packets. None took a minute. With three running at once, README.md's times were
  hopeful for 20,000 observations with unlisted packets between them: up to 9 seconds of computing
  in 8 periods, and 17 in 200. With 2,000 commands in each of 200 periods, the disk brings it to 45.

## 2027-01-08, at d53973c

A second look, where the review above didn't go. Two more bugs, both in catalog.json. Neither loses
a packet, and a resume puts the catalog right. The code hasn't changed, so the two above are open.

### 1. A run whose folder was moved aside overwrites another playback's catalog

    tmp/main examples/pluto.json tmp/c --speed 36000 &
    sleep 3; mv tmp/c tmp/c-old
    tmp/main examples/pluto.json tmp/c --until 1h; wait $!

**Right:** tmp/c/catalog.json says that all six are unretrieved, since tmp/c/packets.bin is empty
(rule 5). The first run saves its catalog beside its own packets, or else fails with exit 1.

**What it did:** both runs exited 0, with no warning. tmp/c/catalog.json calls four observations
`complete`, beside a packets.bin of 0 bytes. tmp/c-old has the 1,954 packets, and no catalog.

It also overwrites the other playback's catalog if:
- The folder is named by a link, such as `latest`, that's pointed at another playback during the
  run. That exits 0 too.
- The folder is removed with `rm -r`, 4.3 seconds in, to start over. The first run exits 1, but
  leaves the new folder saying that closest-mosaic is complete, and no copy of it exists.

### 2. Ctrl-C or SIGTERM during a long plan is ignored for 30 seconds, and leaves no catalog

    python3 - > tmp/big.json <<'END'
    import json
    print(json.dumps({"light_time": "4h30m", "simulation": {"packet_loss": 0.2},
      "recorder": {"packets": 1000000, "packets_per_block": 1024, "packet_bytes": 16},
      "calibrations": [{"name": "c", "first": 0, "last": 99999}],
      "observations": [{"name": f"o{i}", "first": 100000 + 45*i, "last": 100044 + 45*i,
        "priority": i*7 % 10, "calibrations": ["c"]} for i in range(20000)],
      "periods": [{"start": f"{d}d9h", "end": f"{d}d15h", "capacity": 150000, "commands": 50}
        for d in range(8)]}))
    END
    timeout 5 tmp/main tmp/big.json tmp/e        # or timeout -s INT 5

**Right:** it stops, and catalogs the first period's packets. README.md says that after "Ctrl-C or
SIGTERM, it still catalogs what it has".

**What it did:** it computed for 30 seconds more, said `stopped: the grace period after a signal ran
out`, and died of the signal, with no table and no catalog.json. It takes a mission as slow as this.

### For the owner to decide

- **Should a shared calibration cost minutes?** README.md warns that its gaps take time, but not how
  much. tmp/big.json takes 143 seconds on an idle machine, and 1 second if no observation uses the
  calibration. With a calibration of 20,000 packets it takes about 30 seconds, and with 2,000, 5.
- **Should small blocks?** A million packets in 3,000 periods take 108 seconds of computing in
  blocks of one packet, 21 in blocks of 16, and 15 in blocks of 1,024. README.md doesn't say so.
- **Should a resume cut off intact frames when there was no crash?** This is akin to the first
  review's bug 1, but with an undamaged journal that's just old. Pause Pluto at 20h, take a snapshot
  of the folder by hard links (`ln tmp/d/* tmp/snap`), and finish the original. Then look at the
  snapshot with `--resume --until 20h`. That exits 0, and cuts the shared packets.bin from 1,954
  packets to 892. The original can no longer be resumed.
- **Should a run notice that its journal was emptied?** This is akin to the first review's bug 2.
  It goes on, and exits 0. A resume then says `nothing to resume`, and a fresh run is refused.

### What I tried that held

- Crashes, made by cutting the journal, with or without a torn line. 1,000 random missions were
  resumed from every line, and matched an unbroken run byte for byte.
- Crashes and edits together, as between two events of one second. 5,000 missions crashed six times
  each, with new discards, ranges, priorities and periods. I held them against a model of my own for
  rules 1 to 3, 7 and 8, the ends of requests, the missing ranges, and dropped frames.
- The ticket's promise that nothing else changes. 2,000 missions with no discard gave the same
  timeline, table, packets.bin and catalog.json as a build of c14e12a. Paused by that build and
  resumed by this one, they ended the same too.
- Priorities on a perfect link. With ample commands, 3,000 missions completed exactly the
  observations that fit in order of priority. With few, 15,000 never lost the top observation to a
  lower one.
- Odd folder names, `.` and `..`, options before the operands, closed and full outputs, a reader
  that stalls for 70 seconds, `nohup`, a limit on file size, and 1,000 nested observations.

Two quibbles: a folder written as `out/.` is refused as an invalid path, and a resume that can't
open packets.bin (I made it a folder) exits 2 with a line added to the journal, despite rule 8.
