#include "lib/outbox.h"

// The header defines these types' names as macros too, which confuses cgo.
#undef outbox_Str
#undef outbox_Text
#undef outbox_MessageList
#undef outbox_RequestList
#undef outbox_VerdictList
