# Test Bench Recovery Ladder

An HTTP service that guides console agents through reviving hung test boards.
