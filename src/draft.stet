// The draft deployment that the group officer is asked to approve.
import ./group { Name }

// Each member of a crew has one role. A specialist's is named by the skill that it needs.
pub type Role = leader | driver | specialist(Name) | firefighter
