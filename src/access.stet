// Who may see and do what. Queries and mutations don't test the user themselves, except that one
// which is only for planners takes `Staff`.
import server/backend { User }
import ./roles { Role }

pub fn is_planner(user: User) -> Bool { user.role >= Role.planner.rank() }
