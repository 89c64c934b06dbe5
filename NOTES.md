# Notes

## Open questions
SPEC.md is a brief, so the numbers here were chosen, and haven't been tried on real kits.
- **Do the crew's loggers record panel and load current apart?** The server assumes so. With one net
  battery current, daytime use would look like weak charging.
- **Is "worn" under 70% of the usable capacity when new?** Warranties often say 80%. The lower figure
  leaves room for sensor error, since a wrong verdict costs a household a battery.
- **Should weak charging be told from bad weather?** One kit's readings can't do it, so "panel" covers
  shade, dirt, wiring and cloud alike.
- **Will anyone connect from another device?** The server assumes not. It has no sign-in, and listens
  on the laptop alone.

## Rules that must always hold
1. A battery is called worn only after an observed run from full to cutoff, with no gap in it.
2. Each day's charge in, charge out and stated correction account exactly for the change in its
   estimate, as printed, and each day opens where the day before closed.
3. Missing readings are never treated as a day without sun.
4. A reading is counted once, however often and in whatever order it's sent.
5. An upload is saved whole or not at all, and one that got `OK` survives a power cut.
6. The panel, battery or load is never blamed for dark evenings without evidence against it.
