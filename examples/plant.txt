title: The dairy's cold store
event: Contamination

services: switchboard, battery, telecommunications
service: mains
  relies on: switchboard
service: generator
  relies on: switchboard
service: power
  relies on any of: mains, generator
service: instrument air
  relies on: power

safeguard: Isolation valves
  relies on: instrument air
safeguard: Ventilation
  relies on any of: mains, generator
safeguard: Alarm dialer
  relies on: telecommunications
  relies on any of: power, battery
safeguard: Batch sampling

cause: Ammonia leaks
  - Isolation valves
  - Ventilation
cause: Cross-contamination
  - Isolation valves
  - Batch sampling

consequence: Spoiled stock is shipped
  - Alarm dialer
  - Batch sampling
consequence: An engineer is overcome
  - Alarm dialer
  - Ventilation
