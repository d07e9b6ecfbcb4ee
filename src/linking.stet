// Which new alerts are sightings of one light.
import ./alerts { Alert }
import ./lights { Light }

// Puts each alert in one light.
pub fn link(alerts: [Alert]) -> List<Light> { alerts.map(alert => Light(:single, [alert])) }
