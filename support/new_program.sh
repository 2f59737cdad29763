# A script sources this to move into a temporary program that has added the package, as a user's
# would. It leaves the package's folder in $package.
package=$PWD
program=$(mktemp -d)
trap 'rm -rf "$program"' EXIT
cd "$program"
cp "$package/package.stet" .
stet add "$package" jobs/bestpay
