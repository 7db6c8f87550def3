# loosepages
An extendible hash map whose fixed-size pages are kept by the caller.
