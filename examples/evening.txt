event: A visitor can't get out
services: power, phone line

safeguard: Push-to-exit button
  relies on: power
safeguard: Crash bar
safeguard: Help phone
  relies on: power, phone line

cause: The door lock jams
  - Push-to-exit button
  - Crash bar
cause: Vandalism

consequence: Shut in overnight
  - Help phone
