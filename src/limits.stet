// What one request may use, on the routes that need more than the server's defaults.
import server/http

// For a route that may work on the whole site, or on a whole list.
pub const heavy = http.Options { cpu: 10s, memory: 1 << 30 }
