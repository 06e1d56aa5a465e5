// The places where trucks are loaded and unloaded.
import ./units { Material, Seconds }

pub type Kind = shovel(Material)

// A place serves one truck at a time, and takes `service_seconds` to load or to tip it.
pub data Place { kind: Kind, service_seconds: Seconds }
