# Notes

## Open questions

- **Who may connect?** The brief names no accounts, so there's no sign-in. Whoever can reach the
  desks' address can report a cue, and whoever can reach the managers' can run any command. Both
  belong on the theatre's closed show network.
- **Whose clock times a cue?** The desk's, so that a report that's delayed or sent again still has
  the right time. The desks and the server have to keep the same time, as by NTP.
- **Who says that the show has stopped?** A stage manager. The server can only guess at a stop that
  nobody announced, and a short one looks just like a slow scene.

## Rules that must always hold

1. One slow scene never makes every later cue look late.
2. Each firing matches at most one place in the sheet, and that place is for the cue that was fired.
3. Every firing that matches no place is listed.
4. A stopped show's lost time never enters the normal timings.
5. A cue is only called out of step if its timing was steady on earlier nights.
6. A firing that the server acknowledged is never lost, and counts once however often, and in
   whatever order, its report arrives.
