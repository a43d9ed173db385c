# Matching Release Builds

An HTTP release store that offers a download only after independent builders upload identical
bytes, and helps maintainers locate the differences when they disagree.
