// Small labels in a service's color.
import ../../share/services { Service }

pub view ServiceName(service: Service) {
  <span class="service-name {service.name}">{service.label}</span>
}
