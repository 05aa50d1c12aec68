import ./plan { Safeguard, Service }
import ./testing/samples { services_named }

const power = 0
const internet = 1
const phone = 2

fn flag_among(path: RiskPath, safeguards: [Safeguard]) -> Flag? {
  whole = Plan {
    event: "Event",
    services: services_named(["power", "internet", "phone"]),
    safeguards,
  }

  flag_for(path, Losses(whole))
}

// Flags a path that has a safeguard for each list of services.
fn flag_of(needs: [List<ServiceId>]) -> Flag? {
  path = RiskPath { name: "path", safeguards: List.filled_by(needs.size, id => id) }
  flag_among(path, needs.map(relies_on => Safeguard { name: "safeguard", relies_on }))
}

test "a path with no safeguards is flagged" { expect flag_of([]) == :no_safeguards }

test "a flag names each service that all the safeguards rely on" {
  expect flag_of([[power]]) == :all_rely_on([power])
  expect flag_of([[internet, power], [power], [phone, power]]) == :all_rely_on([power])
  expect flag_of([[power, phone], [phone, internet, power]]) == :all_rely_on([power, phone])
}

test "one safeguard that relies on nothing is enough" {
  expect flag_of([[]]) is none
  expect flag_of([[power], [], [power]]) is none
}

test "it isn't enough that every two safeguards share a service" {
  expect flag_of([[power, internet], [internet, phone], [phone, power]]) is none
}

test "a safeguard on another path is no help" {
  safeguards = [Safeguard { name: "bar" }, Safeguard { name: "button", relies_on: [power] }]
  expect flag_among(RiskPath { name: "jam", safeguards: [1] }, safeguards) == :all_rely_on([power])
}

test "a path counts under each service that would leave it unprotected, and is flagged once" {
  counted = Plan {
    event: "Event",
    services: services_named(["power", "internet", "phone"]),
    safeguards: [
      Safeguard { name: "camera", relies_on: [power, internet] },
      Safeguard { name: "help line", relies_on: [internet, phone] },
    ],
    causes: [RiskPath { name: "watched", safeguards: [0, 0] }, RiskPath { name: "bare" }],
    consequences: [RiskPath { name: "both", safeguards: [0, 1] }],
  }

  expect exposed_counts(Losses(counted)) == [1, 2, 0]
  expect flagged_count(Losses(counted)) == 3
}

test "a backup saves a path, unless the same loss takes it down too" {
  (switchboard, mains, generator, battery, inverter) = (0, 1, 2, 3, 4)
  services = [
    Service { name: "switchboard" },
    Service { name: "mains", relies_on: [switchboard] },
    Service { name: "generator", relies_on: [switchboard] },
    Service { name: "battery" },
    Service { name: "inverter", relies_on: [battery] },
  ]

  expect flag_with_backups(services, [[mains, generator]]) == :all_rely_on([switchboard])
  expect flag_with_backups(services, [[mains, generator, battery]]) is none
  expect flag_with_backups(services, [[mains, battery], [generator, inverter]]) is none
  expect flag_with_backups(services, [[battery, inverter], [mains, generator]])
    == :all_rely_on([switchboard, battery])
}

fn flag_with_backups(services: [Service], any_of: [List<ServiceId>]) -> Flag? {
  whole = Plan { event: "Event", services, safeguards: [Safeguard { name: "fan", any_of }] }
  flag_for(RiskPath { name: "path", safeguards: [0] }, Losses(whole))
}
