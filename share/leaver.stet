// Someone who has lines that are waiting for a handover.
import ./services { Service }

// Everyone with a role is sent this, so it doesn't say why. `services` are those of the lines.
pub data Leaver { key id: Text, name: Text, services: List<Service>, line_count: Int }

// Whether this engineer's lines of this service are waiting.
pub fn are_waiting(leavers: [Leaver], engineer_id: Str, service: Service) -> Bool {
  leavers.any(leaver => leaver.id == engineer_id and leaver.services.has(service))
}
