# The Dropped Core Tray

Helps a curator put a spilled tray of drill core back in order. Build it with `stet build`.
