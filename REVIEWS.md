# Reviews

Nothing below is still open. The bug is fixed, and so are 2, 7, 8 and 11. The owner chose to keep the rest as they are, which NOTES.md and README.md record.

## 2027-01-08, after "High inbreeding" was added (6b8c650)

### What was tried
- **Flags and shares.** 24 random gardens on the built server, with cuttings, selfings and unknown parents, through corrections, depths, levels and restarts. Exact fractions, worked out separately, agreed with 37,200 flags and inbreeding figures, every chart, and the 375 agreements that ended.
- **Callers.** A stranger, a waiting newcomer and a curator made the same 23 calls, and none saw or changed too much. Of 20 simultaneous agreements for a plant with a limit of 3, just 3 were planned, also after a kill.
- **The page.** Two geneticists editing one plant, cancelled edits, a level that changes under the proposal dialog, a lost reply, repeated ticks, the download and a phone's width.
- **Imports.** About 40 odd sheets, and gardens of up to 40,010 plants or 1,000 founders.

### One bug
**An import records cuttings as founders if the heading "cutting of" has an unusual space between its words.**
- Input: with a founder A in the studbook, import this sheet, whose heading is wrapped onto two lines in its cell. A no-break space or two spaces do the same.

      name,seed parent,pollen parent,"cutting
      of",limit
      A1,,,A,2

- Right answer: A1 is a cutting of A, and A × A1 is "Same clone", or else the sheet is refused. The heading reads as the one in the import's guide, and NOTES.md says that a cutting is never a founder. A no-break space after a heading is already allowed for, and one inside "seed parent" gets the sheet refused.
- What it did: it said "Added 1 plant.", and made A1 a founder with its own bar in the chart. A × A1, which is a selfing, has 0% inbreeding and no flag, even at a level of 3.125%.

### For the owner to decide
Each of these was seen, and could hurt a user, but is documented or could be deliberate.

1. **Should an agreement stand when a "High inbreeding" pair gets much worse?** This is NOTES.md's second open question. With the ticket's plants and a level of 12.5%, Ann proposes A × U, at 12.5%. P and Q are then corrected to A × A, and U to T × T. The pair is now 50% inbred, and Ann's agreement stands. Bo's was accepted with the terms that he'd seen at 12.5%, so the cross was planned with neither of them asked again.
2. **Should ditto marks in an import be refused?** In a tab-separated sheet, F2 and F3, on consecutive lines, each have just `"` as their place. That's read as one quoted cell, so F3 isn't imported, and F2's place is "F3". The only sign is that 3 plants are added in place of 4.
3. **Should a curator be able to take another's name?** Bo renamed himself "ann", and proposed a cross with one of Ann's plants. Its row named "ann" as the proposer, and said "Waiting for ann". The right account is saved, but the row doesn't tell them apart.
4. **Should the level always be able to go back to Off?** With 12.5% chosen, import 10 founders and 40 generations of 1,000 plants, each with random parents from the generation before. A corrected parent is refused at the 10-second limit, and so is turning the level Off, even after a restart. A proposal takes 6.5 seconds. With generations of 800, the correction is refused too, but the level can be turned Off, in 9 seconds.
5. **Should an import be refused if the screens couldn't show it?** 1,000 founders and 13 generations of 846 plants are accepted. The queries for the plan, the crosses, the plants and the partners then all run out of memory. With 500 founders and 14 generations of 800, the last two do. The form that deletes a plant needs the list of plants, so the page has no way to undo it.
6. **Should proposing and calling off be capped?** One curator did both 3,000 times in 8 seconds, with the longest notes and reasons. The list of crosses that everyone's first screen loads was then 5 MB.

## 2027-01-08, a second look at the same code (a9db327)

**No new bug was found.** The code hasn't changed, so the bug and the questions above are still open.

### What was tried
- **Upgrades.** Four earlier versions (5b9c688, 2827d01, d4b4a42 and 2ff90f0) each filled three gardens by random steps. Today's server opened all 12 with the same plants, crosses, charts, people and wild sites. Tabs left open across an upgrade overwrote nothing.
- **Suggestions and previews.** Through more random steps in those gardens, separate arithmetic agreed with 240 unused lists (208 of them longer than 50), the gains and order of 14,894 partners, and 1,684 charts, with the previews and earlier seasons.
- **Accounts.** Repeated, withdrawn and disabled invitations, a mail relay that's down across a restart, a changed password, a reused ADMIN_EMAIL, and 60 races in which two geneticists demote each other. A wild site left the screen at a demotion or a sign-out.
- **The page, in Chromium.** Parents with look-alike names, a parent renamed under the form, reloading mid-edit, dialogs and limits left open while the plan or the season changes, a tick while offline, and pressing buttons twice.
- **Files.** Imports in other encodings, cut short or too large, and formulas and accession numbers in the download. Each file of the data folder was cut, damaged and removed, and the server either had every plant or refused to start. It was also killed during imports, given a link, and started twice. out/backup wasn't tried.

### For the owner to decide
Each of these was seen, and could hurt a user, but breaks no written rule. The numbers go on from those above.

7. **Should "Make geneticist" ask first?** On People, it appears just where "Let in" was. Pressing "Let in" twice, 0.6 seconds apart, made a newcomer a geneticist with no question or notice, and they could then read a wild site. So did one press, just after another geneticist had let them in. A quick double click is ignored.
8. **Should "Agree" be held back when its card has just moved?** Bo was about to agree to A × D when Ann withdrew it. The next card slid into its place, and his press planned Q × C, with no notice. Pressing "Agree" twice, 0.6 seconds apart, planned two crosses. He can call the wrong one off, if he notices.
9. **Should disabling a geneticist end the invitations that they sent?** Hal invited a second address as a geneticist, and was then disabled. The link still worked, and that account became a geneticist. People lists the invitation, but doesn't say who sent it.
10. **Should deleting an invitation be refused while that person has plants?** Plants were imported for Cy and Di before they'd accepted. "Delete" removed each invitation with no question, and both people's plants then said "Someone who has left", so the screens no longer show whose each was. Inviting Cy again didn't give hers back, so each has to be edited by hand.
11. **Should a founder's page and "Propose a cross" show their plants a page at a time?** With 50 founders and 2,050 intermingled plants, a founder's page took 9 seconds to open in Chromium, and with 8,050 it took 30. "Propose a cross" took as long for someone who looks after them all, as the geneticist does after an import with no curators. The six other screens that were timed took about a second or less, and at 8,050 under 5.
