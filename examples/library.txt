title: Unstaffed evenings at the library
event: A visitor can't get out

services: power, internet, phone line, keyholder

# The safeguards are numbered in this order.
safeguard: Push-to-exit button
  relies on: power
safeguard: Crash bar on the fire door
safeguard: Remote door release
  relies on: power, internet
safeguard: Closing announcement
  relies on: power
safeguard: Camera sweep at closing
  relies on: power, internet
safeguard: Glow-in-the-dark exit signs
safeguard: Help phone
  relies on: phone line
safeguard: Live camera watch
  relies on: power, internet
safeguard: Call-out with a key
  relies on: phone line, keyholder
safeguard: First aid kit

cause: The door lock jams
  - Push-to-exit button
  - Remote door release
  - Crash bar on the fire door
cause: A visitor misses closing time
  - Closing announcement
  - Camera sweep at closing
  - Remote door release
cause: The lights go out
  - Glow-in-the-dark exit signs
  - Crash bar on the fire door
cause: The card reader fails
  - Push-to-exit button
  - Remote door release
  - Crash bar on the fire door
cause: The toilet door sticks

consequence: Shut in overnight
  - Help phone
  - Call-out with a key
consequence: Trapped during a fire
  - Glow-in-the-dark exit signs
  - Crash bar on the fire door
consequence: An injury goes untreated
  - First aid kit
  - Help phone
  - Live camera watch
consequence: Panic and distress
  - Help phone
  - Live camera watch
  - Call-out with a key
