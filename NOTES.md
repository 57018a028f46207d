# Notes

## Open questions
The brief leaves these open. Each says what the app does today.

- **Should an agreement outlast its curator's account?** It does. If someone proposes a cross and is then disabled, the other curator's agreement still puts it in the plan, even if the account had been stolen. To prevent that, a geneticist calls off their proposals or gives away their plants. Disabling could cancel their agreements instead.
- **Should a planned cross need agreeing again when a plant changes hands?** It doesn't. So a geneticist can take two plants, plan their cross and hand them back, and it's then listed under two curators who never agreed. Either can call it off. Asking again would stop that, but every ordinary handover would unsettle the plan.
- **Should an agreement count again when a plant comes back to its curator?** It does, unless someone has agreed to that proposal in between, though they couldn't withdraw it while the plant was away. Erasing it at the handover would be safer, but a mistaken handover would then cost them every agreement.
- **Should the first curator be asked again if a proposal is flagged after they agreed?** They aren't. The second curator sees the flag, and their agreement plans the cross. The alternative is for a changed flag to cancel the first agreement.
- **Should the unused list prefer plants that can bear a cross?** It doesn't, since every limit may be 0 when a season begins. So seedlings with a limit of 0 can take the places of plants that are ready to use.
- **Does giving pollen count against a plant's limit?** Yes. A planned cross takes one place on each of its two plants.
- **How close is a close ancestor?** A parent or a grandparent of both plants, unless the geneticist chooses another depth. A plant and its own parent or grandparent are flagged too. A flag warns, and doesn't forbid.
- **When is a founder neglected?** When it has less than an even share of the planned offspring. The even share is divided among the founders that a living plant or a planned cross still carries.
- **May a plant be crossed with itself?** Not in the plan. A plant that came from selfing can be recorded, with the same plant as both parents.
- **What if only one parent is known?** The plant can't be recorded that way. It's either a founder or has both parents in the studbook.
- **What if a dead plant's cross was ticked by mistake?** The tick can't be removed while the plant is dead. Its curator or a geneticist undoes the death, removes the tick and records the death again, which calls the cross off. Having the tick's removal call it off would be quicker, but a stray click couldn't be undone.

## Rules that always hold

### Who may do what
- A visitor sees nothing of the garden. Nor does someone who has joined, until a geneticist lets them in.
- A curator sees the whole studbook and the whole plan.
- Only a geneticist records plants and their parentage, gives plants to curators, changes the settings, starts a season and gives out roles. A geneticist can look after plants too.
- Only a geneticist can see or change where a founder was collected in the wild.
- Only a plant's curator, or a geneticist, sets its limit or says that it has died.
- Only the curator of one of its plants proposes a cross.
- Nobody agrees for a plant that they don't look after, not even a geneticist.
- Only the curators of its plants, or a geneticist, call a cross off or mark it as pollinated.

### The plan
- A cross enters the plan only when both plants' curators agree.
- No plant is in more planned crosses than it can bear this season, even if agreements arrive at the same moment or its limit is lowered.
- A dead plant's cross never enters the plan, and a dead plant is left with no proposal and no unpollinated cross this season.
- A cross keeps the two plants that it was proposed with, so nobody's agreement is moved to another pair.
- A cross only leaves the plan by being called off, and it never changes after that. The pair can be proposed again, which takes two new agreements.
- A pollinated cross can't be called off until its tick is removed.
- Once a season has ended, its crosses don't change.

### Ancestry
- Every plant traces back to founders, and none is its own ancestor.
- Each cross takes exactly half its ancestry from each parent.
- Every planned cross counts equally, and a proposal doesn't count at all.
- The chart has every founder, including those with no share.
- If an unused plant carries a neglected founder, the unused list has a plant with at least as much of that founder.

## Other rules that you'd notice

### Crosses
- Proposing a cross is agreeing to it, so one between a curator's own plants is planned at once.
- A proposal doesn't hold a place. It's refused if either plant is already full, and waits if one fills up later.
- A seed parent and a pollen parent have one cross a season, unless it's called off. The reverse cross is a different one.
- When a plant changes hands, its old curator's agreement to a proposal stops counting. Its planned crosses stay.
- Someone who proposes, agrees to or calls off a cross is asked to decide again if it has been planned, or its flag has changed, since they saw it.
- A plant's death calls off its proposals and its unpollinated crosses. Undoing the death doesn't bring them back.

### The chart and the suggestions
- A founder is fading below half of an even share, and dominant above twice an even share. With no share it's missing, or lost if no living plant carries it.
- Effective founders is 1 divided by the sum of the squared shares.
- A plant is unused if it's living and in no planned cross. The 50 most needed are listed, and so is the unused plant that has most of each neglected founder, however low it ranks. A plant's need is the sum of its founders' percentages, each weighted by how much of an even share that founder lacks. In a tie, the plant whose founders are rarest among the living comes first, and then the one that was recorded first.
- Partners with room come first, then those that aren't flagged, and then those that add the most effective founders.
- The preview of proposals takes the oldest first, and skips those that wouldn't fit.
- Founders are taken to be unrelated and not inbred.

### The studbook
- No two plants have the same name, whatever its case. A pedigree is at most 40 generations deep.
- A new plant's limit is 0 until someone sets it, and a limit is at most 999.
- A plant can only be deleted if it has no offspring and has never been in a proposal.
- An import only adds plants, and adds none if any row is refused. A curator written with an @ is found by their email address alone, since people choose their own names.
- Someone who is disabled keeps their plants until a geneticist gives them to someone else.

### Seasons
- There's always one season being planned. A geneticist ends it by starting the next, and its proposals lapse.
- Every limit then goes back to 0, unless the geneticist keeps them.
- An earlier season's chart follows today's studbook, so it shows corrected parents and founders that have since been lost.
