# Notes

## Open questions
- SPEC.md doesn't say what a row is. Here it's a signed 64-bit key and a value of any bytes. Are
  text keys or columns wanted?
- "Live" is taken to mean that other commands may run between the steps of a shrink. They wait
  during a step. Do readers have to go on during one?
- "No free page remains" is taken to be about whole pages. A shrink doesn't repack pages that are
  partly full, though a deletion merges those that fall below half.

## Rules that must always hold
1. Every row reads the same after any step of a shrink.
2. A kill, a power cut or a failing disk leaves a change either made in full or not made at all.
   One that was reported as made stays made.
3. The file is never cut short of a page in use.
4. A step moves no more pages than it's allowed, and its report of the pages moved and the bytes
   returned is true.
5. Once shrinking finishes, no free page remains.
6. After every command, the pointer map matches the real pointers exactly.
7. Commands that run at the same time act as if they took turns.
