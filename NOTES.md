# Notes

## Open questions about the spec
- **What does a repair's count assume?** "Clears that script's last obstacle" is read as: the script
  fails today, and starts after this one repair and no other. A script with two obstacles counts
  for neither repair, and the report lists all that it needs.
- **How far is a wrapper followed?** A wrapper is an interpreter that is itself a script, and only
  its first line is followed. An `exec` further down isn't.
- **Who starts the scripts?** It's taken to be root, in the folder `/`, as at boot. So any one
  execute bit will do, and owners and folders' modes don't matter.

## Rules that must always hold
1. The survey runs nothing and changes nothing.
2. Every path is resolved inside the staged folder. What the technician's own machine has makes no
   difference.
3. A script that Linux would refuse to start is never said to start. What can't be seen is
   reported as unknown, and isn't guessed.
4. A repair is credited with a script only if the script fails now, and starts after that repair
   alone.
5. Repairs that bring back more scripts come first.
6. Every doomed script is shown once, under its cause, with the chain that led there.
7. A circular chain is reported, and never hangs the survey.
