# Notes

## Open questions
Each says what the app does today.

- **Should "Enable" ask first, for a disabled geneticist?** It doesn't, since it gives nobody a new role. But it appears just where "Disable" was, so a second press lets that geneticist back in. Nor does "Invite" ask, whose form already has the name, the address and the role.
- **Should a plant's own offspring and cuttings come a page at a time too?** They're listed whole, beside a founder's carriers. That's only slow for a plant with hundreds of offspring.

## Rules that always hold

### Who may do what
- A visitor sees nothing of the garden. Nor does someone who has joined, until a geneticist lets them in.
- A curator sees the whole studbook and the whole plan.
- Only a geneticist records plants and their parentage, gives plants to curators, changes the settings, starts a season and gives out roles. A geneticist can look after plants too.
- Only a geneticist can see or change where a founder was collected in the wild.
- Only a plant's curator, or a geneticist, sets its limit or says that it has died.
- Only the curator of one of its plants proposes a cross.
- Nobody agrees for a plant that they don't look after, not even a geneticist.
- Only the curators of its plants, or a geneticist, call a cross off or mark it as pollinated.

### Presses
- No press on a button that has just moved agrees to a cross, or makes a geneticist, without a question that names the pair or the person.

### The plan
- A cross enters the plan only when both plants' curators have agreed and neither agreement has ended, even if the ending and the last agreement arrive at the same moment.
- An agreement to one of this season's proposals ends for good when:
  - its curator is disabled or put back to waiting, even if that was saved by an earlier version;
  - the plant that it was given for goes to another curator; or
  - a corrected parent, anywhere in the pedigree, or a changed depth or inbreeding level gives the pair a flag, or changes its flag's relation or ancestors. "High inbreeding" counts like any other flag. Correcting a plant to or from a cutting, or a parent to or from unknown, is a corrected parent.
- A cross never names someone as proposing it, agreeing to it or calling it off who didn't.
- A cross's note, its proposer and when it was proposed never change, nor does who agreed once it's planned.
- No plant is in more planned crosses than it can bear this season, even if agreements arrive at the same moment or its limit is lowered.
- A dead plant's cross never enters the plan, and a dead plant is left with no proposal and no unpollinated cross this season.
- A cross keeps the two plants that it was proposed with, so nobody's agreement is moved to another pair.
- A cross only leaves the plan by being called off, and it never changes after that. The pair can be proposed again, which takes two new agreements.
- A pollinated cross can't be called off until its tick is removed.
- Once a season has ended, its crosses don't change.

### Flags
- With an inbreeding level chosen, no pair at or above it is ever shown without a flag.
- The level never removes or changes a flag that the depth gives.
- With the level Off, only the depth flags a pair.

### Ancestry
- Every plant traces back to founders or unknown parents, and none descends from itself, by any mix of cuttings and parents.
- Each cross takes exactly half its ancestry from each parent.
- A cutting has the shares, generation and inbreeding of its original, which is the plant that begins its chain of cuttings. It's never a founder.
- Putting a cutting in its original's place, in a cross or as a parent, changes no share, flag or inbreeding figure.
- No founder is credited with unknown ancestry. In every plant, and every chart that has a cross, the founders' shares and the unknown share add up to exactly the whole.
- A garden that an earlier version saved still opens. One with no cuttings or unknown parents has the figures, flags and lists that it had before those could be recorded.
- Every planned cross counts equally, and a proposal doesn't count at all.
- The chart has every founder, including those with no share.
- If an unused plant carries a neglected founder, the unused list has a plant with at least as much of that founder.
- If an unused plant with a limit above 0 carries a neglected founder, the list has such a plant with at least as much of that founder.
- Nothing follows the unused list's first 50 but the neglected founders' best carriers.

### Imports
- How a heading's words are spaced never changes what's imported.

### Lists
- Every living plant that carries a founder can be reached from that founder's page, and each of a curator's living plants from their "Propose a cross".

## Other rules that you'd notice

### People
- "Make geneticist" asks first. It gives the person's name and address, and says that they'll see the wild sites and can disable other geneticists. "Let in" takes one press.
- Two people may share a name.
- An invitation still works after its sender is disabled or demoted.
- Deleting an invitation leaves that person's plants with "Someone who has left", until a geneticist gives them out again. Inviting the same address doesn't give them back.

### Crosses
- Proposing a cross is agreeing to it, so one between a curator's own plants is planned at once.
- "Agree" asks first, showing the pair, its inbreeding and any flag. The question stays about that proposal, and cancelling changes nothing. If the proposal is called off, lapses, loses its room or stops waiting for that curator, the question says so, and can't be agreed to. A changed flag does the same, and once the question has shown that, changing it back doesn't revive it.
- A plant can't be crossed with itself in the plan.
- A planned cross takes one place on each of its two plants, so giving pollen counts against a limit.
- A proposal doesn't hold a place. It's refused if either plant is already full, and waits if one fills up later.
- A seed parent and a pollen parent have one cross a season, unless it's called off. The reverse cross is a different one.
- When an agreement ends, the proposal stays, and waits for whoever has yet to agree, its proposer included. A planned cross stays in the plan.
- Losing a flag, a worse figure under the same flag, or renaming a plant ends no agreement. Getting a lost flag back does.
- Upgrading ends no agreement. Earlier versions didn't record when a flag changed, or that a curator or a plant had been away and come back, so an agreement still stands if that was all over before the upgrade.
- If those who agreed to a planned cross aren't its plants' curators today, it says "Agreed by" and their names wherever it's listed with its curators. It doesn't if its two curators have only swapped plants. The download's last column names them for every cross. The seed parent's side comes first, and a person is named once.
- A pair is flagged if a parent or a grandparent of one plant is also one of the other's, unless the geneticist chooses another depth. A plant and its own parent or grandparent are flagged too. A flag warns, and doesn't forbid.
- A pair that the depth doesn't flag is flagged "High inbreeding" if its inbreeding is at or above the level in Settings, which is Off, 3.125%, 6.25%, 12.5% or 25%. The level begins at Off, in new and saved gardens, and lasts from season to season. What's compared is the figure before it's rounded, or the "at least" figure for a pair with unknown ancestry.
- "High inbreeding" names no ancestors, and is followed by just the figure. It's shown, counted and sorted wherever other flags are.
- Three or more ancestors in a flag read "Okafor, Lindqvist and Marchetti".
- Flags and inbreeding treat every cutting as its original, and flags name originals. Two plants with one original are flagged "Same clone" at every depth, with the inbreeding of a selfing, and can still be planned.
- Each unknown parent is taken to be a different plant, of generation 0, unrelated and not inbred. So it's never an ancestor in common, and never makes full siblings.
- An inbreeding figure says "at least" if its plant or pair has any unknown ancestry. Such a pair says "No known ancestor in common" in place of "Unrelated". A figure under 0.1% is then "at least 0%".
- Someone who proposes, agrees to or calls off a cross is asked to decide again if it has been planned, or its flag has changed, since they saw it.
- A plant's death calls off its proposals and its unpollinated crosses. Undoing the death doesn't bring them back.
- A cross's tick can't be removed while either plant is dead. If it was a mistake, the plant's curator or a geneticist undoes the death, removes the tick and records the death again, which calls the cross off.
- Nothing caps proposing and calling off.

### The chart and the suggestions
- A founder is neglected when it has less than an even share of the planned offspring. An even share is the known part of the charted crosses, or 100% if nothing of them is known, divided among the founders that a living plant or a planned cross still carries.
- A founder is fading below half of an even share, and dominant above twice an even share. With no share it's missing, or lost if no living plant carries it.
- Effective founders is the square of the founders' summed shares, divided by the sum of their squares, or 0 if nothing is known.
- Wherever shares are shown, an unknown share above 0 comes last, as "Unknown", and the founders' percentages aren't scaled up to hide it. Unknown isn't a founder. It has no petal or standing, is never neglected, and adds nothing to need or rarity.
- A plant is unused if it's living and in no planned cross. Those that carry a neglected founder are ranked: first the usable ones, whose limit is above 0, and then the rest, each group by need. A plant's need is the sum of its founders' percentages, each weighted by how much of an even share that founder lacks. In a tie, the plant whose founders are rarest among the living comes first, and then the one that was recorded first.
- Rarity adds up how much of the living collection has each of a plant's founders, so a partly unknown plant usually wins a tie. With the same need, C × unknown counts as rarer than C × A.
- The unused list shows a plant's neglected founders, and not its unknown share.
- The unused list has the first 50 of that ranking. After them, in the same order, come the unused plant that has most of each neglected founder and the usable one that has most of it, unless they're already listed. In a tie, it's the earlier in the ranking.
- Partners with room come first, then those that aren't flagged, and then those that add the most effective founders.
- The preview of proposals takes the oldest first, and skips those that wouldn't fit.
- Founders are taken to be unrelated and not inbred.

### The studbook
- No two plants have the same name, whatever its case. A pedigree is at most 40 generations deep.
- A plant is a founder, a seedling or a cutting. Each of a seedling's parents is either in the studbook or unknown, and one that came from selfing has the same plant as both. In the form, Unknown has to be chosen, and a blank parent is refused.
- A cutting can be of any other plant, living or dead, even another cutting, and divisions and grafts count as cuttings. Its curator, limit, life and crosses are its own, and so is whether it's unused.
- A cutting says "Cutting of" and its source where other plants show their parents. In a family tree it stands for its original, so that plant's parents come next.
- A founder's carriers, and the plants to begin a cross with, come 25 to a page unless another size is chosen, with their total and a search by name that covers every page. The carriers with most of the founder come first, and otherwise plants are in the order they were recorded.
- A plant's page lists the cuttings and the offspring that were recorded as its own, and not those of its cuttings.
- A new plant's limit is 0 until someone sets it, and a limit is at most 999.
- A plant can only be deleted if it has no offspring and no cuttings, and has never been in a proposal.
- An import only adds plants, and adds none if any row is refused. A curator written with an @ is found by their email address alone, since people choose their own names.
- In a heading, any run of spaces of any kind, line breaks or underscores counts as one space, and as nothing at either end. Headings that still aren't in the guide are ignored, but two that come to the same name get the sheet refused.
- A sheet is refused for a ditto mark if a quoted cell, in any column, runs onto another line and has nothing but spaces between its opening quote and the next separator or the line's end. The refusal names the line where it opens. README.md has the rule's limits.
- An imported name can't have a line break inside it, though one after it is trimmed like a space. Other cells may hold line breaks, and a plant that's already saved with one in its name stays usable.
- In an import, "cutting of" names a source, which may come later in the sheet, and that row's parents must be blank. A parent written "unknown", in any case, is unknown, unless a plant in the studbook or the sheet has that name. One blank parent is refused.
- A sheet with a circle is refused with the line of a plant that's in the circle, and one with too many generations with the line of a plant in generation 41.
- Someone who is disabled keeps their plants until a geneticist gives them to someone else.

### Seasons
- There's always one season being planned. A geneticist ends it by starting the next, and its proposals lapse.
- Every limit then goes back to 0, unless the geneticist keeps them.
- An earlier season's chart follows today's studbook, so it shows corrected parents and founders that have since been lost.
