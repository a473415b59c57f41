// Request limits that fit a site of the largest size.
import server/http

// For a route that goes through every cell.
pub const whole_site = http.Options { cpu: 2s }

// These allow some 20 bytes for each cell of each grid. They're no larger so that a body of tiny
// rows can still be read within a request's memory, and be refused with a 400.
pub const with_plan = http.Options { cpu: 2s, max_body: 8 << 20 }
pub const with_changes = http.Options { cpu: 2s, max_body: 6 << 20 }
pub const with_readings = http.Options { cpu: 2s, max_body: 4 << 20 }
