# The checks of games
A game that adds this package proves the package's code again, along with its own claims. What it has to prove depends on which calls it makes, so a game can fail where the package's own proofs pass. These checks catch that, by making real games and proving or releasing each in a new project.

This folder holds the games' sources, and games.sh has the scripts' helpers. The scripts are in two other folders, because the gate runs everything in test/, and those in slow/ take too long for it. Run any of them with `sh`, from the project's top.

| Script | What it checks | Its games |
|-|-|-|
| test/callers.sh | A game can prove that it never panics, and its claims can rest on the laws | never_panics.stet, own_claims.stet and only_in_proofs.stet, each as one game |
| test/releases.sh | Whole games can be released and print the right thing, and `stet add` warns of no loop | Every example in the package's README.md, demo/main.stet, only_a_constant.stet, only_the_star.stet, and `range_by_state` from own_claims.stet |
| slow/each_call.sh | A game that makes just one call can be released: plain, with `must terminate`, and with claims that cite every law | Each marked line of calls.stet, alone and beside only_in_proofs.stet |
| slow/each_claim.sh | Each example of a claim is proved alone, and in a game that also adds a body | Each function of own_claims.stet |

A new public call belongs in calls.stet and never_panics.stet, and a new law belongs in own_claims.stet and only_in_proofs.stet. slow/each_call.sh fails if calls.stet lacks a call, or only_in_proofs.stet lacks a law.
