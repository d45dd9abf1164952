# Ordered Webhook Outbox

A library, for a service in Go, that decides which webhooks to deliver next. See SPEC.md.
