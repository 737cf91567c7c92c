// The surveys that the biologist has planned, each for a job on fixed dates.
import time { Date }
import server/backend { Now, ServerZone, User }

// The page works out the options for this day, so that they're the ones that the server would save.
export query today(_user: User, now: Now, zone: ServerZone) -> Date { zone.to_local(now).date }
