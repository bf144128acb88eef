# unopened

Uses file access times to learn which of a museum kiosk's stories get opened. See SPEC.md.
