# Notes

## Rules that must always hold
1. Expanding my template with the same variables gives my text back exactly.
2. A value is never matched inside a longer number or word.
3. When two variables have the same value and neither has priority, the place is reported and left literal.
4. Where values overlap, no other choice of places would cover more of my text.
5. The real tool reads my template as this package does.
6. A replacement that could be a coincidence is listed for me to check.
